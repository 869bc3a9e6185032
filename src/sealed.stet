// The form of the archive's JSON files, which shows whether one is damaged.
import io
import json { Json }
import ./problem { Problem }
import ./records { hash }

// A saved value with its hash, since a damaged date or name could still be valid JSON.
data Sealed { sha256: Text, value: json.RawJson }

Sealed is Json {
  is_saved = true
  value as "record"
}

pub fn seal<T: Json>(value: T) -> Text {
  raw = json.encode_raw(value)
  json.encode(Sealed { sha256: hash(raw.text()), value: raw })
}

pub fn unseal<T: Json + Owned>(folder: io.Folder, path: Str) -> T {
  saved = folder.read(path)
  sealed = json.decode_saved<Sealed>(saved) catch _ { fail damaged(folder, path) }
  if hash(sealed.value.text()) != sealed.sha256 { fail damaged(folder, path) }
  json.decode_saved<T>(sealed.value.text()) catch e {
    fail Problem { message: "{folder.name_of(path)} isn't in a form that this version reads: {e}" }
  }
}

pub fn damaged(folder: io.Folder, path: Str) -> Problem {
  Problem { message: "{folder.name_of(path)} is damaged" }
}

// A power cut can leave a file empty, short or with holes, but only before it's committed.
pub fn is_torn(saved: [u8]) -> Bool {
  _ = json.parse(saved) catch _ { return true }
  false
}
