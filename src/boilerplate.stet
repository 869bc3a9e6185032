// Separates a page's content from its declared boilerplate, and puts the two back together.
import codec
import glob
import sha256

pub type Mark = Text where not it.is_empty(), "can't be empty"

// Declares that what stands between two marks is boilerplate. The marks themselves are content.
pub data Rule { from: Mark, to: Mark, files: Text = "*", max_bytes: Size? = none }

// A place in a page that holds boilerplate.
pub data Slot { start: Size, end: Size } where start <= end

// There's one piece of boilerplate between each two pieces of content.
pub data Parts { content: List<[u8]>, boilerplate: List<[u8]> }

// Returns the slots in order. Those that overlap or touch become one.
pub fn find_slots(rules: [Rule], path: Str, page: [u8]) -> List<Slot> {
  var found = List<Slot>()
  for rule in rules {
    if glob.matches_wildcard(rule.files, path) { found.append(rule.slots_in(page)) }
  }

  found.sort_by(slot => slot.start)
  var slots = List<Slot>()
  for slot in found {
    if slots.last() is some(previous) and slot.start <= previous.end {
      slots[slots.size - 1] = Slot { start: previous.start, end: max(previous.end, slot.end) }
    } else {
      slots.push(slot)
    }
  }

  slots
}

fn Rule.slots_in(self, page: [u8]) -> List<Slot> {
  var slots = List<Slot>(), at = 0
  while page[at..].find_bytes(@from) is some(opening) {
    var start = at + opening + @from.size
    end = start + (page[start..].find_bytes(@to) else break)

    // An opening mark that was never closed mustn't swallow the content up to the next one.
    while page[start..end].find_bytes(@from) is some(later) { start += later + @from.size }

    is_too_long = @max_bytes is some(limit) and end - start > limit
    if not is_too_long { slots.push(Slot { start, end }) }
    at = end + @to.size
  }

  slots
}

// Each piece of content, followed by the piece of boilerplate that has the same index.
spec fn woven(content: [[u8]], boilerplate: [[u8]]) -> [u8] {
  if content.size == 0 or boilerplate.size != content.size { return [] }
  last = content.size - 1
  woven(content[..last], boilerplate[..last]) + content[last] + boilerplate[last]
}

spec fn Parts.make_up(self, page: [u8]) -> Bool {
  count = @boilerplate.size
  @content.size == count + 1 and page == woven(@content[..count], @boilerplate) + @content[count]
}

// Returns none unless the slots are in order and inside the page.
pub fn cut(page: [u8], slots: [Slot]) -> Parts? {
  claim if result is some(parts) { parts.make_up(page) }

  var content = List<[u8]>(), boilerplate = List<[u8]>(), at = 0
  for slot in slots {
    if slot.start < at or slot.end > page.size { return none }
    content.push(page[at..slot.start])
    boilerplate.push(page[slot.start..slot.end])
    at = slot.end
  }

  content.push(page[at..])
  Parts { content, boilerplate }
}

// Returns none unless there's just enough boilerplate to go between the pieces of content.
pub fn Parts.join(self) -> List<u8>? {
  claim (result is not none) == (@content.size == @boilerplate.size + 1)
  claim if result is some(page) { @make_up(page) }

  if @content.size != @boilerplate.size + 1 { return none }
  var page = List<u8>()
  for index, piece in @boilerplate {
    page.extend(@content[index])
    page.extend(piece)
  }

  page.extend(@content[@boilerplate.size])
  page
}

// Cutting a page up and joining it again gives the same bytes, wherever the slots are.
pub proof fn cutting_loses_nothing(page: [u8], slots: [Slot]) {
  claim if cut(page, slots) is some(parts) { parts.join() is some(joined) and joined == page }
}

// Two pages are the same edition if they have the same key.
pub fn Parts.content_key(self) -> Text {
  var hash = sha256.Sha256.new()
  for piece in @content {
    hash.add(u64(piece.size).be_bytes())  // Without this, text could cross a slot unnoticed.
    hash.add(piece)
  }

  codec.hex(hash.digest())
}
