fn mistake_in(text: Str) -> Text {
  _ = parse(text) catch mistake { return "{mistake.line}: {mistake.message}" }
  "none"
}

test "facts are declared with their kinds, among comments" {
  parsed = parse("# Déjà vu\nfact income: number # yearly\r\n\nfact is_blind : boolean")
  expect parsed.facts == Map.of_pairs([("income", Kind.number), ("is_blind", Kind.boolean)])
}

test "a mistake in a fact is reported with its line" {
  expect mistake_in("fact a: number\nfact a: number") == "2: there are two facts named a"
  expect mistake_in("\n\nfact a: money") == "3: expected `number` or `boolean`, but found `money`"
  expect mistake_in("fact when: number") == "1: expected a name, but found `when`"
  expect mistake_in("fact a\n\n") == "1: expected `:`, but found the end"
  expect mistake_in("fact é") == "1: unexpected character `é`"
  expect mistake_in("fact {"a".repeat(100)}: number") == "none"
  expect mistake_in("fact {"a".repeat(101)}: number") == "1: a name may have 100 characters"
}
