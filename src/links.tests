// Where the first of these links leads.
fn first_leads_to(links: [(Text, Text)]) -> Text? { destinations(Map.of_pairs(links))[links[0].0] }

test "a target is read from the folder that its link is really in" {
  expect first_leads_to([("a/b", "c")]) == "a/c"
  expect first_leads_to([("a/b/c", "../../d")]) == "d"
  expect first_leads_to([("x", "short/up"), ("short", "a/b"), ("a/b/up", "../c")]) == "a/c"
}

test "passing a link twice isn't a circle" {
  expect first_leads_to([("x", "a/up/a/up/b"), ("a/up", "..")]) == "b"
}

test "a link into a circle leads nowhere" {
  expect first_leads_to([("a", each("a", "a/b"))]) is none
  expect first_leads_to([("a", "b"), ("b", "c"), ("c", "b")]) is none
}

test "a long chain is followed, even if each link passes the next one twice" {
  chain = List.filled_by(10_000, i => ("a/{i}", "{i + 1}/{i + 1}"))
  expect first_leads_to(chain + [("a/10000", "../a")]) == "a"
}
