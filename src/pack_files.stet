// The archive's boilerplate/ folder, which has each day's pack and its labels.
import io
import json { Json }
import ./archive
import ./catalog { Catalog }
import ./packs { Kept, Label, Pack, Span }
import ./problem { Problem, warn }
import ./records { Record }
import ./sealed { damaged, seal, unseal }
import ./snapshots
import ./timeline { Day, date_of }

data PackLabels { labels: List<Label> }

PackLabels is Json { is_saved = true }

pub fn pack_path(day: Day) -> Text { "boilerplate/{date_of(day)}.bin" }

fn labels_path(day: Day) -> Text { "boilerplate/{date_of(day)}.json" }

// Takes the path of a pack or of its labels.
pub fn pack_day(path: Str) -> Day? {
  (date, some("bin" | "json")) = (try path.strip_prefix("boilerplate/")).cut('.') else return none
  snapshots.day_named(date)
}

// Returns the path and bytes of each file that holds the day's pack. An empty one has none.
pub fn files_of(day: Day, take pack: Pack) -> List<(Text, List<u8>)> {
  if pack.labels.is_empty() { return [] }
  labels = seal(PackLabels { labels: pack.labels }).into_bytes()
  [(pack_path(day), pack.bytes), (labels_path(day), labels)]
}

// A piece of a day's boilerplate. It has no bytes if its pack is missing or cut short.
pub data Piece { bytes: List<u8>?, pack: Day? = none }

pub fn load_boilerplate(folder: io.Folder, record: Record) -> List<Piece> {
  by_span = read_spans(folder, record.kept)
  var pieces = record.boilerplate.map(bytes => Piece { bytes })
  for kept in record.kept {
    match kept {
      :inline(bytes) => pieces.push(Piece { bytes })
      :packed(span) => {
        packed = by_span.get(span)
        var at = 0
        for size in span.sizes {
          pieces.push(Piece { bytes: packed.map(all => copy all[at..at + size]), pack: span.day })
          at += size
        }
      }
    }
  }

  pieces
}

// Opens each pack once, and leaves out any span that isn't there.
fn read_spans(folder: io.Folder, kept: [Kept]) -> Map<Span, List<u8>> {
  wanted = kept.filter_map(each => if each is :packed(span) { copy span } else { none })
  var by_span = Map<Span, List<u8>>()
  for day, spans in wanted.group_by(span => span.day) {
    pack = folder.open(pack_path(day)) catch io.Error { reason: :missing, .. } { continue }
    for span in spans {
      if pack.read_exact(span.start, span.sizes.sum()) is some(bytes) { by_span[span] = bytes }
    }
  }

  by_span
}

// Returns what's in the packs of the catalog's days. Any other may be torn.
pub fn load_index(folder: io.Folder, known: Catalog) -> packs.Index {
  var index = packs.Index.new()
  for day in archive.days_listed(folder, "boilerplate") {
    if known.snapshot_on(day) is none { continue }
    labels = load_labels(folder, day) catch Problem(e) {
      warn("{e}, so new snapshots won't use that boilerplate")
      continue
    }

    index.add_pack(day, labels)
  }

  index
}

fn load_labels(folder: io.Folder, day: Day) -> List<Label> {
  labels = unseal<PackLabels>(folder, labels_path(day)).labels
  if folder.stat(pack_path(day))?.size != labels.sum(label => label.size) {
    fail damaged(folder, pack_path(day))
  }

  labels
}
