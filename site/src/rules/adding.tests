import ./fixtures { entry, total, week }

test "adding the same entries again adds nothing" (entries: List<Entry>) {
  var challenge = week([])
  expect add(edit challenge, entries).added == entries.size
  once = copy challenge
  expect add(edit challenge, entries).already_there == entries.size
  expect challenge.records == once.records
}

test "a row that the file repeats is kept" {
  var challenge = week([total(:hand, 7000)])
  repeated = entry("Ana", "Red", total(:hand, 7000))
  _ = add(edit challenge, [repeated, repeated])
  expect challenge.records == [repeated.record, repeated.record]
}
