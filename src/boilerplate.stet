// Separates a page's content from its declared boilerplate, and puts the two back together.
import codec
import glob
import sha256

pub type Mark = Text where not it.is_empty(), "can't be empty"

// Declares that what stands between two marks is boilerplate. The marks themselves are content.
pub data Rule { from: Mark, to: Mark, files: Text = "*", max_bytes: Size? = none }

// A place in a page that holds boilerplate.
pub data Slot { start: Size, end: Size } where start <= end

// There's one piece of boilerplate between each two pieces of content.
pub data Parts { content: List<[u8]>, boilerplate: List<[u8]> }

// The slot is between the rule's marks, has neither of them inside, and isn't too long.
spec fn Rule.declares(self, page: [u8], slot: Slot) -> Bool {
  appears_at(page, @from, slot.start - @from.size)
    and appears_at(page, @to, slot.end)
    and every at in slot.start..slot.end { not appears_at(page, @to, at) }
    and every at in slot.start..=slot.end - @from.size { not appears_at(page, @from, at) }
    and (@max_bytes is not some(limit) or slot.end - slot.start <= limit)
}

// The slot's opening mark shares no byte with another of the rule's marks. Where it does, as when
// both marks are "|", it depends on the text before it whether that's an opening mark at all.
spec fn Rule.clearly_opens(self, page: [u8], slot: Slot) -> Bool {
  opening = slot.start - @from.size
  every at in 0..slot.start {
    (at + @to.size <= opening or not appears_at(page, @to, at))
      and (at + @from.size <= opening or at == opening or not appears_at(page, @from, at))
  }
}

// The slot's opening mark has a byte in one of the others.
spec fn Rule.opens_inside(self, slot: Slot, others: [Slot]) -> Bool {
  any other in others {
    max(other.start, slot.start - @from.size) < min(other.end, slot.start)
  }
}

spec fn is_declared(rules: [Rule], path: Str, page: [u8], slot: Slot) -> Bool {
  any rule in rules {
    glob.matches_wildcard(rule.files, path) and rule.declares(page, slot)
  }
}

spec fn is_clearly_declared(rules: [Rule], path: Str, page: [u8], slot: Slot) -> Bool {
  any rule in rules {
    glob.matches_wildcard(rule.files, path)
      and rule.declares(page, slot)
      and rule.clearly_opens(page, slot)
  }
}

spec fn Slot.has(self, at: Int) -> Bool { @start <= at < @end }

spec fn Slot.covers(self, inner: Slot) -> Bool { @start <= inner.start and inner.end <= @end }

spec fn are_apart(slots: [Slot]) -> Bool {
  every i in 1..slots.size { slots[i - 1].end < slots[i].start }
}

// The slot is made of those that were found, with nothing added at its ends or between them.
spec fn Slot.is_merged_from(self, found: [Slot]) -> Bool {
  any first in found { first.start == @start }
    and any last in found { last.end == @end }
    and every at in @start..@end {
      any inner in found { inner.has(at) }
    }
}

// Returns the slots in order. Those that overlap or touch become one.
pub fn find_slots(rules: [Rule], path: Str, page: [u8]) -> List<Slot> {
  claim are_apart(result) and every slot in result { slot.end <= page.size }

  // No edit can hide in a slot, since one rule declares all of it, by a mark that's in the content.
  claim every slot in result {
    any rule in rules {
      glob.matches_wildcard(rule.files, path)
        and rule.declares(page, slot)
        and not rule.opens_inside(slot, result)
    }
  }

  // No boilerplate is left in the content.
  claim every rule in rules {
    every declared: Slot {
      if glob.matches_wildcard(rule.files, path)
          and rule.declares(page, declared)
          and rule.clearly_opens(page, declared) {
        rule.opens_inside(declared, result) or any slot in result { slot.covers(declared) }
      }
    }
  }

  var found = List<Slot>()
  for index, rule in rules {
    invariant every slot in found { is_declared(rules, path, page, slot) }
    invariant every slot: Slot {
      if is_clearly_declared(rules[..index], path, page, slot) { found.has(slot) }
    }

    if glob.matches_wildcard(rule.files, path) { found.append(rule.slots_in(page)) }
  }

  found.sort_by(slot => slot.start)
  merged(found)
}

fn merged(found: [Slot]) -> List<Slot> {
  proved require every i in 1..found.size { found[i - 1].start <= found[i].start }
  claim are_apart(result) and every slot in result { slot.is_merged_from(found) }
  claim every inner in found {
    any slot in result { slot.covers(inner) }
  }

  var slots = List<Slot>()
  for index, slot in found {
    invariant if slots.last() is some(open) { index > 0 and open.start <= found[index - 1].start }

    if slots.last() is some(previous) and slot.start <= previous.end {
      slots[slots.size - 1] = Slot { start: previous.start, end: max(previous.end, slot.end) }
    } else {
      slots.push(slot)
    }
  }

  slots
}

fn Rule.slots_in(self, page: [u8]) -> List<Slot> {
  claim every slot in result { @declares(page, slot) }
  claim every slot: Slot {
    if @declares(page, slot) and @clearly_opens(page, slot) { result.has(slot) }
  }

  var slots = List<Slot>(), at = 0
  while page[at..].find_bytes(@from) is some(opening) {
    invariant every slot: Slot {
      if @declares(page, slot) and @clearly_opens(page, slot) and slot.start - @from.size < at {
        slots.has(slot)
      }
    }

    var start = at + opening + @from.size
    end = start + (page[start..].find_bytes(@to) else break)

    // An opening mark that was never closed mustn't swallow the content up to the next one.
    while page[start..end].find_bytes(@from) is some(later) {
      invariant at + opening + @from.size <= start <= end
      invariant appears_at(page, @from, start - @from.size)

      start += later + @from.size
    }

    is_too_long = @max_bytes is some(limit) and end - start > limit
    if not is_too_long { slots.push(Slot { start, end }) }
    at = end + @to.size
  }

  slots
}

// Each piece of content, followed by the piece of boilerplate that has the same index.
spec fn woven(content: [[u8]], boilerplate: [[u8]]) -> [u8] {
  if content.size == 0 or boilerplate.size != content.size { return [] }
  last = content.size - 1
  woven(content[..last], boilerplate[..last]) + content[last] + boilerplate[last]
}

spec fn Parts.make_up(self, page: [u8]) -> Bool {
  count = @boilerplate.size
  @content.size == count + 1 and page == woven(@content[..count], @boilerplate) + @content[count]
}

// The boilerplate is what's in the slots, and the content is what's around them.
spec fn Parts.is_cut_at(self, page: [u8], slots: [Slot]) -> Bool {
  @boilerplate.size == slots.size
    and @content.size == slots.size + 1
    and every i, slot in slots { page.slice(slot.start, slot.end) == @boilerplate[i] }
    and every i, piece in @content {
      page.slice(slots.get(i - 1)?.end else 0, slots.get(i)?.start else page.size) == piece
    }
}

// Returns none unless the slots are in order and inside the page.
pub fn cut(page: [u8], slots: [Slot]) -> Parts? {
  claim if are_apart(slots) and every slot in slots { slot.end <= page.size } { result is not none }
  claim if result is some(parts) { parts.make_up(page) and parts.is_cut_at(page, slots) }

  var content = List<[u8]>(), boilerplate = List<[u8]>(), at = 0
  for slot in slots {
    if slot.start < at or slot.end > page.size { return none }
    content.push(page[at..slot.start])
    boilerplate.push(page[slot.start..slot.end])
    at = slot.end
  }

  content.push(page[at..])
  Parts { content, boilerplate }
}

// Cutting a page at the slots that were found in it always works.
pub proof fn found_slots_fit(rules: [Rule], path: Str, page: [u8]) {
  claim cut(page, find_slots(rules, path, page)) is not none
}

// Returns none unless there's just enough boilerplate to go between the pieces of content.
pub fn Parts.join(self) -> List<u8>? {
  claim (result is not none) == (@content.size == @boilerplate.size + 1)
  claim if result is some(page) { @make_up(page) }

  if @content.size != @boilerplate.size + 1 { return none }
  var page = List<u8>()
  for index, piece in @boilerplate {
    page.extend(@content[index])
    page.extend(piece)
  }

  page.extend(@content[@boilerplate.size])
  page
}

// Cutting a page up and joining it again gives the same bytes, wherever the slots are.
pub proof fn cutting_loses_nothing(page: [u8], slots: [Slot]) {
  claim if cut(page, slots) is some(parts) { parts.join() is some(joined) and joined == page }
}

// Each piece of content, with its size before it.
spec fn framed(content: [[u8]]) -> [u8] {
  content.flat_map(piece => big_endian_bytes(piece.size, 8) + piece)
}

// Different content is never hashed as the same bytes, so only a collision in SHA-256 could give
// it the same key.
pub proof fn framing_is_unambiguous(a: [[u8]], b: [[u8]]) {
  require every piece in a + b { piece.size < 1 << 64 }
  require framed(a) == framed(b)
  claim a == b
  decreases a.size

  if a.size > 0 and b.size > 0 {
    prove framed(a) == big_endian_bytes(a[0].size, 8) + a[0] + framed(a[1..])
    prove framed(b) == big_endian_bytes(b[0].size, 8) + b[0] + framed(b[1..])
    prove framed(a)[..8] == big_endian_bytes(a[0].size, 8)
    prove framed(b)[..8] == big_endian_bytes(b[0].size, 8)
    prove a[0].size == b[0].size
    prove framed(a)[8..8 + a[0].size] == a[0]
    prove framed(a)[8 + a[0].size..] == framed(a[1..])
    prove framed(b)[8 + a[0].size..] == framed(b[1..])
    framing_is_unambiguous(a[1..], b[1..])
  }
}

// Two pages are the same edition if they have the same key.
pub fn Parts.content_key(self) -> Text {
  // The key depends on all of the content, and on none of the boilerplate. The limit is SHA-256's.
  claim if framed(@content).size < 1 << 60 {
    result == codec.hex_of(sha256.sha256_of(framed(@content)))
  }

  var hash = sha256.Sha256.new()
  for index, piece in @content {
    spec done = framed(@content[..index])

    invariant if done.size < 1 << 60 { hash.has_input(done) }

    size = u64(piece.size).be_bytes()
    prove size == big_endian_bytes(piece.size, 8)
    hash.add(size)  // Without this, text could cross a slot unnoticed.
    hash.add(piece)
  }

  codec.hex(hash.digest())
}
