// Finds a page's title, by which it's known if it's edited as it moves.
import html
import system
import ./boilerplate { Slot }

// Returns the page's <title> as it's written, less what's in the slots, or "" if it has none.
pub fn title_of(page: [u8], slots: [Slot]) -> Text {
  (start, end) = find_title(page) else return ""
  var title = List<u8>(), at = start
  for slot in slots {
    if slot.end <= at or end <= slot.start { continue }
    title.extend(page[at..max(at, slot.start)])
    at = min(slot.end, end)
  }

  title.extend(page[at..end])
  system.decode_file_name(title.trim())
}

// Returns where the text of the title that a browser would find starts and ends.
fn find_title(page: [u8]) -> (Size, Size)? {
  if not page.lower_ascii().contains("</title") { return none }  // So pictures aren't parsed.

  // The page may be in any encoding. Unlike `utf8_lossy`, this can be undone, to count its bytes.
  source = system.decode_file_name(page)
  var tokens = html.tokenizer(source), start: Int? = none
  loop {
    at = tokens.position
    match try tokens.next() {
      :start(tag) if tag.name == "title" and not tag.foreign => start = tokens.position
      :end(_) if start is some(from) => {
        return (
          system.raw_name_bytes(source[..from]).size,
          system.raw_name_bytes(source[..at]).size,
        )
      }
      else => {}
    }
  }
}
