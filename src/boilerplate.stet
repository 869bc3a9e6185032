// Separates a page's content from its declared boilerplate, and puts the two back together.
import codec
import glob
import sha256

pub type Mark = Text where not it.is_empty(), "can't be empty"

// Declares that what stands between two marks is boilerplate. The marks themselves are content.
pub data Rule { from: Mark, to: Mark, files: Text = "*", max_bytes: Size? = none }

// A place in a page that holds boilerplate.
pub data Slot { start: Size, end: Size } where start <= end

// There's one piece of boilerplate between each two pieces of content.
pub data Parts { content: List<[u8]>, boilerplate: List<[u8]> }

// A stretch runs from an opening mark to the first closing mark after it.
spec fn Rule.has_stretch(self, page: [u8], stretch: Slot) -> Bool {
  appears_at(page, @from, stretch.start - @from.size)
    and appears_at(page, @to, stretch.end)
    and every at in stretch.start..stretch.end { not appears_at(page, @to, at) }
}

// The slot is between the rule's marks, has neither of them inside, and isn't too long.
spec fn Rule.declares(self, page: [u8], slot: Slot) -> Bool {
  @has_stretch(page, slot)
    and every at in slot.start..=slot.end - @from.size { not appears_at(page, @from, at) }
    and (@max_bytes is not some(limit) or slot.end - slot.start <= limit)
}

// The slot's opening mark shares no byte with another of the rule's marks. Where it does, as when
// both marks are "|", it depends on the text before it whether that's an opening mark at all.
spec fn Rule.clearly_opens(self, page: [u8], slot: Slot) -> Bool {
  opening = slot.start - @from.size
  every at in 0..slot.start {
    (at + @to.size <= opening or not appears_at(page, @to, at))
      and (at + @from.size <= opening or at == opening or not appears_at(page, @from, at))
  }
}

// The slot's opening mark has a byte in one of the others.
spec fn Rule.opens_inside(self, slot: Slot, others: [Slot]) -> Bool {
  any other in others {
    max(other.start, slot.start - @from.size) < min(other.end, slot.start)
  }
}

spec fn Slot.covers(self, inner: Slot) -> Bool { @start <= inner.start and inner.end <= @end }

spec fn are_apart(slots: [Slot]) -> Bool {
  every i in 1..slots.size { slots[i - 1].end < slots[i].start }
}

// All that the rule clearly declares, up to `next` or the page's end, is in one of the slots,
// unless its opening mark is.
spec fn Rule.is_settled_before(self, page: [u8], next: Slot?, slots: [Slot]) -> Bool {
  every declared: Slot {
    if @declares(page, declared) and @clearly_opens(page, declared) {
      (next is some(stretch) and stretch.start <= declared.start)
        or @opens_inside(declared, slots)
        or any slot in slots { slot.covers(declared) }
    }
  }
}

// Returns the slots in order. Of those that start at the same place, the longest counts.
pub fn find_slots(rules: [Rule], path: Str, page: [u8]) -> List<Slot> {
  claim terminates
  claim are_apart(result) and every slot in result { slot.end <= page.size }

  // No edit can hide in a slot, since one rule declares all of it, by a mark that's in the content.
  claim every slot in result {
    any rule in rules {
      glob.matches_wildcard(rule.files, path)
        and rule.declares(page, slot)
        and not rule.opens_inside(slot, result)
    }
  }

  // No boilerplate is left in the content.
  claim every rule in rules {
    if glob.matches_wildcard(rule.files, path) { rule.is_settled_before(page, none, result) }
  }

  var upcoming = rules.map(rule => {
    if glob.matches_wildcard(rule.files, path) { rule.next_stretch(page, 0, none) } else { none }
  })

  // Whether a mark counts depends on the slots before it, so all of the rules advance together.
  var slots = List<Slot>()
  while earliest(upcoming) is some((index, stretch)) {
    decreases upcoming.sum(each => if each is some(next) { page.size - next.start } else { 0 })
    invariant upcoming.size == rules.size and are_apart(slots)
    invariant every i, each in rules {
      if upcoming[i] is some(next) {
        glob.matches_wildcard(each.files, path)
          and each.has_stretch(page, next)
          and every slot in slots { slot.start <= next.start }
      }
    }

    invariant every slot in slots {
      any each in rules {
        glob.matches_wildcard(each.files, path)
          and each.declares(page, slot)
          and not each.opens_inside(slot, slots)
      }
    }

    invariant every i, each in rules {
      if glob.matches_wildcard(each.files, path) {
        each.is_settled_before(page, upcoming[i], slots)
      }
    }

    rule = rules[index]
    opening = stretch.start - rule.from.size
    var resume_at = stretch.end + rule.to.size
    if has_boilerplate(slots, opening, stretch.start) {
      resume_at = opening + 1
    } else if page[stretch.start..stretch.end].contains(rule.from) {
      // An opening mark that was never closed mustn't swallow the content up to the next one.
      resume_at = stretch.start
    } else if rule.max_bytes is not some(limit) or stretch.end - stretch.start <= limit {
      add_slot(edit slots, stretch)
    }

    upcoming[index] = rule.next_stretch(page, resume_at, stretch)
  }

  slots
}

// Returns the first stretch whose opening mark is at `at` or later. It may end where the previous
// one did, and searching for that again would take quadratic time on a page of unclosed marks.
fn Rule.next_stretch(self, page: [u8], at: Size, previous: Slot?) -> Slot? {
  proved require if previous is some(known) {
    @has_stretch(page, known) and known.start <= at + @from.size
  }

  claim if result is some(next) { @has_stretch(page, next) and at + @from.size <= next.start }
  claim every other: Slot {
    if @has_stretch(page, other) and at + @from.size <= other.start {
      result is some(next) and next.start <= other.start
    }
  }

  start = at + (try page[at..].find_bytes(@from)) + @from.size
  if previous is some(known) and start <= known.end { return Slot { start, end: known.end } }
  Slot { start, end: start + (try page[start..].find_bytes(@to)) }
}

// Returns the stretch that starts first, and its index.
fn earliest(stretches: [Slot?]) -> (Size, Slot)? {
  claim if result is some((index, first)) { index < stretches.size and stretches[index] == first }
  claim every each in stretches {
    if each is some(stretch) { result is some((_, first)) and first.start <= stretch.start }
  }

  index = try stretches.find_min_by(stretch => stretch?.start else Int.max_value())
  (index, try stretches[index])
}

// Whether any byte from `start` to `end` is in a slot.
fn has_boilerplate(slots: [Slot], start: Int, end: Int) -> Bool {
  proved require are_apart(slots)
  claim result == any slot in slots { max(slot.start, start) < min(slot.end, end) }

  for slot in reverse slots {
    if slot.end <= start { break }
    if max(slot.start, start) < min(slot.end, end) { return true }
  }

  false
}

fn add_slot(edit slots: List<Slot>, slot: Slot) {
  if slots.last() is not some(last) or last.start != slot.start {
    slots.push(slot)
  } else if slot.end > last.end {
    slots[slots.size - 1] = slot
  }
}

// Each piece of content, followed by the piece of boilerplate that has the same index.
spec fn woven(content: [[u8]], boilerplate: [[u8]]) -> [u8] {
  if content.size == 0 or boilerplate.size != content.size { return [] }
  last = content.size - 1
  woven(content[..last], boilerplate[..last]) + content[last] + boilerplate[last]
}

spec fn Parts.make_up(self, page: [u8]) -> Bool {
  count = @boilerplate.size
  @content.size == count + 1 and page == woven(@content[..count], @boilerplate) + @content[count]
}

// The boilerplate is what's in the slots, and the content is what's around them.
spec fn Parts.is_cut_at(self, page: [u8], slots: [Slot]) -> Bool {
  @boilerplate.size == slots.size
    and @content.size == slots.size + 1
    and every i, slot in slots { page.slice(slot.start, slot.end) == @boilerplate[i] }
    and every i, piece in @content {
      page.slice(slots.get(i - 1)?.end else 0, slots.get(i)?.start else page.size) == piece
    }
}

// Returns none unless the slots are in order and inside the page.
pub fn cut(page: [u8], slots: [Slot]) -> Parts? {
  claim if are_apart(slots) and every slot in slots { slot.end <= page.size } { result is not none }
  claim if result is some(parts) { parts.make_up(page) and parts.is_cut_at(page, slots) }

  var content = List<[u8]>(), boilerplate = List<[u8]>(), at = 0
  for slot in slots {
    if slot.start < at or slot.end > page.size { return none }
    content.push(page[at..slot.start])
    boilerplate.push(page[slot.start..slot.end])
    at = slot.end
  }

  content.push(page[at..])
  Parts { content, boilerplate }
}

// Cutting a page at the slots that were found in it always works.
pub proof fn found_slots_fit(rules: [Rule], path: Str, page: [u8]) {
  claim cut(page, find_slots(rules, path, page)) is not none
}

// Returns none unless there's just enough boilerplate to go between the pieces of content.
pub fn Parts.join(self) -> List<u8>? {
  claim (result is not none) == (@content.size == @boilerplate.size + 1)
  claim if result is some(page) { @make_up(page) }

  if @content.size != @boilerplate.size + 1 { return none }
  var page = List<u8>()
  for index, piece in @boilerplate {
    page.extend(@content[index])
    page.extend(piece)
  }

  page.extend(@content[@boilerplate.size])
  page
}

// Cutting a page up and joining it again gives the same bytes, wherever the slots are.
pub proof fn cutting_loses_nothing(page: [u8], slots: [Slot]) {
  claim if cut(page, slots) is some(parts) { parts.join() is some(joined) and joined == page }
}

// Each piece of content, with its size before it.
spec fn framed(content: [[u8]]) -> [u8] {
  content.flat_map(piece => big_endian_bytes(piece.size, 8) + piece)
}

// Different content is never hashed as the same bytes, so only a collision in SHA-256 could give
// it the same key.
pub proof fn framing_is_unambiguous(a: [[u8]], b: [[u8]]) {
  require every piece in a + b { piece.size < 1 << 64 }
  require framed(a) == framed(b)
  claim a == b
  decreases a.size

  if a.size > 0 and b.size > 0 {
    prove framed(a) == big_endian_bytes(a[0].size, 8) + a[0] + framed(a[1..])
    prove framed(b) == big_endian_bytes(b[0].size, 8) + b[0] + framed(b[1..])
    prove framed(a)[..8] == big_endian_bytes(a[0].size, 8)
    prove framed(b)[..8] == big_endian_bytes(b[0].size, 8)
    prove a[0].size == b[0].size
    prove framed(a)[8..8 + a[0].size] == a[0]
    prove framed(a)[8 + a[0].size..] == framed(a[1..])
    prove framed(b)[8 + a[0].size..] == framed(b[1..])
    framing_is_unambiguous(a[1..], b[1..])
  }
}

// Two pages are the same edition if they have the same key.
pub fn Parts.content_key(self) -> Text {
  // The key depends on all of the content, and on none of the boilerplate. The limit is SHA-256's.
  claim if framed(@content).size < 1 << 60 {
    result == codec.hex_of(sha256.sha256_of(framed(@content)))
  }

  var hash = sha256.Sha256.new()
  for index, piece in @content {
    spec done = framed(@content[..index])

    invariant if done.size < 1 << 60 { hash.has_input(done) }

    size = u64(piece.size).be_bytes()
    prove size == big_endian_bytes(piece.size, 8)
    hash.add(size)  // Without this, text could cross a slot unnoticed.
    hash.add(piece)
  }

  codec.hex(hash.digest())
}
