// Keeps long boilerplate from being stored twice. Each piece goes in the pack of the first day
// that's archived with it, and other days refer to it there. This uses no files.
import sha256
import ./timeline { Day }

// A piece of this size takes about as much room as a reference to it.
const max_inline_bytes = 32

// Pieces that follow each other in one day's pack.
pub data Span { day: Day, start: Size, sizes: List<Size> }

pub type Kept = inline(List<u8>) | packed(Span)

// Stands for a piece, so that a pack needn't be read to learn what it has.
pub data Label { sha256: [u8; 32], size: Size }

// The pieces one after another, and a label for each.
pub data Pack { bytes: List<u8> = [], labels: List<Label> = [] }

data Place { day: Day, start: Size }

pub type Index { places: Map<[u8; 32], Place> = Map() }

pub fn Index.new() -> Index { Index {} }

pub fn Index.add_pack(edit self, day: Day, labels: [Label]) {
  var start: Size = 0
  for label in labels {
    @places[label.sha256] = Place { day, start }
    start += label.size
  }
}

// Returns where the pieces are kept, in order, and the day's pack of those that are new.
pub fn Index.keep(edit self, day: Day, pieces: [List<u8>]) -> (List<Kept>, Pack) {
  var kept = List<Kept>(), pack = Pack {}, span_end: Place? = none
  for piece in pieces {
    if piece.size <= max_inline_bytes {
      kept.push(:inline(piece))
      continue
    }

    label = Label { sha256: sha256.sha256(piece), size: piece.size }
    pack_end = Place { day, start: pack.bytes.size }
    place = @places.get_or_insert(label.sha256, pack_end)
    if place == pack_end {
      pack.bytes.extend(piece)
      pack.labels.push(label)
    }

    if span_end == place and edit kept[kept.size - 1] is :packed(span) {
      span.sizes.push(piece.size)
    } else {
      kept.push(:packed(Span { day: place.day, start: place.start, sizes: [piece.size] }))
    }

    span_end = Place { day: place.day, start: place.start + piece.size }
  }

  (kept, pack)
}
