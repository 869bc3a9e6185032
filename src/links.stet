// Works out where a snapshot's links lead. This uses no files.

// What's left of a walk: a name to go to, or the end of a link's target.
type Step = name(Text) | end_of(link: Text)

// Takes each link's target, which has `..` only at its start and doesn't climb above the top.
// Returns where each one leads, as a path with no link in it, or none if that's into a circle.
// There may be nothing at that path.
//
// Each target is walked just once, so no chain or tangle of links is too long.
pub fn destinations(targets: Map<Text, Text>) -> Map<Text, Text?> {
  var found = Map<Text, Text?>()
  for link, _ in targets {
    var at = "", steps = steps_of(link)
    while steps.pop() is some(step) {
      match step {
        :end_of(followed) => found[followed] = at
        :name("..") => at = parent_of(at)
        :name(name) => {
          path = if at.is_empty() { name } else { "{at}/{name}" }
          if found.get(path) is some(destination) {
            at = destination else break
          } else if targets.get(path) is some(target) {
            found[path] = none  // If it's met again before its target ends, it's in a circle.
            steps.push(:end_of(path))
            steps.append(steps_of(target))
          } else {
            at = path
          }
        }
      }
    }
  }

  found
}

// The first step comes last.
fn steps_of(path: Str) -> List<Step> { path.split('/').map(name => Step.name(name)).reversed() }

fn parent_of(path: Str) -> Text {
  if path.cut_last('/') is (parent, some(_)) { parent } else { "" }
}
