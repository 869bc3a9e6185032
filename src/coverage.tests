fn days_for(address: Str, failed: Str) -> List<Day> {
  var failures = Map<Text, Set<Day>>()
  failures.get_or_insert(failed, Set()).add(2)
  Coverage.new([1, 2, 3], failures).complete_days_for(address)
}

test "a failed page leaves in doubt just its own address and those below it" {
  failed = each("help/a", "help/myindex.html", "help/index.htm", "help/index.html/a")
  expect days_for(failed + each("", "/b", "/é/index.html"), failed) == [1, 3]
  expect days_for(each("help/ab", "help/ab/c", "help", "help/my", "help/index.html"), failed)
    == [1, 2, 3]
}

test "a failed index.html leaves its folder in doubt, and all below it" {
  expect days_for(each("help/index.html", "help/a", "help/é/b"), "help/index.html") == [1, 3]
  expect days_for(each("help", "helper/a", "x/help/a", "index.html"), "help/index.html")
    == [1, 2, 3]
  expect days_for(each("a", "help/a/b"), "index.html") == [1, 3]
}
