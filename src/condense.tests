test "an archive whose rules are already fixed can keep a misspelled path" {
  rules = Rules { not_pages: ["logs/"] }
  var known = Catalog.new(rules)
  expect with_rules(known, rules) fails Problem { .. }
  _ = known.add(0, [])
  expect with_rules(known, rules).rules == rules and with_rules(known, none).rules == rules
}
