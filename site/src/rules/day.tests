import ./fixtures { march, total }

fn ruled(ruling: Ruling) -> Day {
  records = [total(:hand, 60_000)]
  verdict = Verdict { walker: "Ana", date: march(7), evidence: records, ruling }
  Day(march(7), records, silence: Silence(days: 2), verdict: verdict)
}

fn outcome(ruling: Ruling) -> (Bool, Int, Int) {
  day = ruled(ruling)
  (day.is_settled(), day.credit(), day.spread_days())
}

// These also run as JavaScript, where a comparison can mix up one kind of ruling with another.
test outcome {
  :asked                    => (false, 60_000, 1)
  :accepted                 => (true, 60_000, 1)
  :repaired(:recount(6000)) => (true, 6000, 1)
  :repaired(:spread(3))     => (true, 60_000, 3)
  :repaired(:spread(4))     => (false, 60_000, 1)
  :agreed(16_000)           => (true, 16_000, 1)
}
