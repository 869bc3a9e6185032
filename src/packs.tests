type Sample = Int where 0 <= it <= 5

// The first two are short enough to stay inline.
fn piece_of(sample: Sample) -> List<u8> { List.filled(max_inline_bytes - 1 + sample, u8(sample)) }

fn unpack(kept: [Kept], packs: [Pack]) -> List<List<u8>> {
  var pieces = List<List<u8>>()
  for item in kept {
    match item {
      :inline(bytes) => pieces.push(bytes)
      :packed(span) => for i, size in span.sizes {
        pieces.push(packs[span.day].bytes[span.start + span.sizes[..i].sum()..][..size])
      }
    }
  }

  pieces
}

test "any pieces are found again, and each long one is packed once" (
  days: List<(List<Sample>, Bool)>,
) {
  var index = Index.new(), packs = List<Pack>()
  for day, (samples, is_new_run) in days {
    if is_new_run {
      index = Index.new()
      for earlier, pack in packs { index.add_pack(earlier, pack.labels) }
    }

    pieces = samples.map(sample => piece_of(sample))
    (kept, pack) = index.keep(day, pieces)
    packs.push(pack)
    expect unpack(kept, packs) == pieces
  }

  long = Set.of(days.flat_map(day => day.0)).keys().filter(sample => sample > 1)
  expect packs.sum(pack => pack.bytes.size) == long.sum(sample => piece_of(sample).size)
}

test "a day that repeats another takes one reference" {
  var index = Index.new()
  pieces = [2, 3, 4].map(sample => piece_of(sample))
  _ = index.keep(0, pieces)
  expect index.keep(1, pieces)
    == ([:packed(Span { day: 0, start: 0, sizes: [33, 34, 35] })], Pack {})
}
