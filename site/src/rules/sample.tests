import ./review

test "the sample opens on the sixty thousand, and has cases with all three stakes" {
  queue = review.review_of(sample_challenge()).queue
  expect queue.map(case => "{case.id.walker} {case.stakes.name} {case.change()}") == [
    "Marcus Bell decisive -54000",
    "Ingrid Holm shared -32520",
    "Owen Pryce shared -9315",
    "Lucy Marsh shared 7866",
    "Hana Sato shared -7000",
    "Sam Okafor shared -6840",
    "Priya Nair shared -950",
    "Tomás Vega shared 0",
    "Dev Kapoor harmless -50000",
    "Ruth Adler harmless 0",
    "Felix Moreau harmless 0",
  ]
}

test "every walker in the sample has a team" {
  sample = sample_challenge()
  expect sample.records.all(record => sample.team_of.has(record.walker))
}
