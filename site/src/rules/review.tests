import ./challenge { Repair }
import ./findings { Finding }
import ./fixtures { march, on_day, rule, total, walk, week, with_days_off }
import ./race { Swing }
import ./record { Record, Source, Span, Steps }

// Each walker is a team of one, who typed a single day.
fn typed_by(entries: [(Str, Steps)]) -> Challenge {
  var challenge = Challenge { ..week([]), team_of: Map() }
  for entry in entries {
    (walker, steps) = entry
    challenge.team_of[walker] = "Team {walker}"
    challenge.records.push(Record { ..total(:hand, steps), walker })
  }

  challenge
}

fn weighed_queue(challenge: Challenge) -> List<Text> {
  review_of(challenge).queue.map(case => "{case.id.walker} {case.stakes.name} {case.change()}")
}

test "the queue is put in order again after each verdict" {
  var challenge = typed_by([("Cy", 812), ("Bo", 50_000), ("Ana", 60_000), ("Di", 15_000)])
  expect weighed_queue(challenge) == ["Ana decisive -54000", "Bo shared -45000", "Cy harmless 7308"]
  rule(edit challenge, "Ana", 1, :repaired(:recount(6000)))
  expect weighed_queue(challenge) == ["Bo decisive -45000", "Cy harmless 7308"]
  rule(edit challenge, "Ana", 1, :accepted)
  expect weighed_queue(challenge) == ["Bo harmless -45000", "Cy harmless 7308"]
  rule(edit challenge, "Bo", 1, :asked)
  expect weighed_queue(challenge) == ["Cy harmless 7308", "Bo harmless -45000"]
}

test "an ordinary day can be looked at, and joins the queue if its walker is asked" {
  var challenge = typed_by([("Ana", 9000)])
  expect review_of(challenge).case(DayKey { walker: "Ana", date: march(1) })?.day.counted() == 9000
  expect weighed_queue(challenge).is_empty()
  rule(edit challenge, "Ana", 1, :asked)
  expect weighed_queue(challenge) == ["Ana harmless 0"]
}

test "a reopened day is queued until she decides it, even if nothing about it looks odd" {
  var challenge = typed_by([("Ana", 9000)])
  rule(edit challenge, "Ana", 1, :accepted)
  challenge.reopen("Ana", march(1))
  expect weighed_queue(challenge) == ["Ana harmless 0"]

  // Asking and then not waiting decides nothing.
  rule(edit challenge, "Ana", 1, :asked)
  challenge.reopen("Ana", march(1))
  expect weighed_queue(challenge) == ["Ana harmless 0"]
  rule(edit challenge, "Ana", 1, :accepted)
  expect weighed_queue(challenge).is_empty() and challenge.reopened.is_empty()
}

test "to stop waiting for an answer isn't to reopen the day" {
  var challenge = typed_by([("Ana", 9000)])
  rule(edit challenge, "Ana", 1, :asked)
  challenge.reopen("Ana", march(1))
  expect challenge == typed_by([("Ana", 9000)])
}

test "a reopened day that has lost its records isn't queued, since there's nothing to decide" {
  var challenge = typed_by([("Ana", 9000)])
  challenge.reopen("Ana", march(2))
  expect weighed_queue(challenge).is_empty()
}

test "a walker takes part with any record within the dates, even one of no steps" {
  var challenge = typed_by([("Ana", 9000), ("Bo", 0), ("Cy", 9000)])
  challenge.records[2].date = march(8)
  expect review_of(challenge).diaries.map(diary => diary.walker) == ["Ana", "Bo"]
}

// The bits of `repairs` say which of the cases are repaired. The rest are accepted.
fn winners_after(take challenge: Challenge, queue: [Case], repairs: Int) -> List<Text> {
  for at, case in queue {
    if (repairs >> at) & 1 == 1 and case.repair() is some(repair) {
      challenge.decide(case.verdict(:repaired(repair)))
    }
  }

  race.leaders(review_of(challenge).teams).sorted()
}

test "the stakes agree with trying every set of verdicts" (picks: [u8; 4]) {
  counts: [Steps; 8] = [700, 812, 6000, 7000, 15_000, 41_234, 50_000, 60_000]
  names: [Str; 4] = ["Ana", "Bo", "Cy", "Di"]
  var challenge = typed_by(List.filled_by(4, at => (names[at], counts[picks[at] % 8])))
  challenge.period.last = march(1)
  challenge.team_of["Bo"] = "Team Ana"
  queue = review_of(challenge).queue
  outcomes = List.filled_by(1 << queue.size, repairs => winners_after(challenge, queue, repairs))
  for at, case in queue {
    expect (case.stakes == :decisive) == (outcomes[0] != outcomes[1 << at])
    for repairs, winners in outcomes {
      if case.stakes == :harmless { expect winners == outcomes[repairs ^ (1 << at)] }
    }
  }
}

// Ana's phone totals for March 1 to 28, by their days.
fn month_of(totals: [(Int, Steps)]) -> Challenge {
  var challenge = week(totals.map(((day, steps)) => on_day(day, total(:phone, steps))))
  challenge.period.last = march(28)
  challenge
}

test "each weekly upload is spread over its week, and the total is kept" {
  var challenge = month_of([(7, 56_007), (14, 56_014), (21, 56_021), (28, 56_028)])
  before = review_of(challenge)
  expect before.queue.size == 4 and before.diaries[0].score() == 224_070
  for case in before.queue {
    expect case.usual == 8002
    expect case.finding == Finding { explanation: :late_upload(7), repair: :spread(7) }
    challenge.decide(case.verdict(:repaired(:spread(7))))
  }

  after = review_of(challenge)
  expect after.diaries[0].scores == List.filled_by(28, at => 8001 + at / 7)
  expect after.diaries[0].score() == 224_070 and after.queue.is_empty()
}

test "someone who walks three days a week isn't taken to upload late" {
  review =
    review_of(month_of([2, 4, 6, 9, 11, 13, 16, 18, 20, 23, 25, 27].map(day => (day, Steps(7000)))))
  expect review.case(DayKey { walker: "Ana", date: march(9) })?.usual == 7000
  expect review.queue.is_empty()
}

// Two days of this come to 20,000 or more, and one doesn't.
type DailySteps = Int where 10_000 <= it < 20_000
type UploadDays = Int where 1 <= it <= 7
type HalfDay = Int where 0 <= it < 720

// An upload's times may be a moment's sync, or anything over twelve hours.
type Timing = untimed | burst | long(from: HalfDay, spare: HalfDay)
data Upload { days: UploadDays, source: Source, timing: Timing }

test "however a steady walker batches their days, the repairs give each day its steps" (
  daily: DailySteps,
  uploads: [Upload; 4],
) {
  var challenge = week([]), day = 0
  for upload in uploads {
    day += upload.days
    span: Span? = match upload.timing {
      :burst if upload.days > 1 => Span { from: 600, to: 605 }
      :long(from, spare) => Span { from, to: min(from + 721 + spare, 1440) }
      else => none
    }

    challenge.records.push(Record {
      ..on_day(day, total(upload.source, daily * upload.days)),
      span,
    })
  }

  challenge.period.last = march(day)
  for case in review_of(challenge).queue {
    expect case.usual == daily
    challenge.decide(case.verdict(:repaired(case.repair() else panic("it has no repair"))))
  }

  expect review_of(challenge).diaries[0].scores == List.filled(day, Int(daily))
}

fn swings(totals: [(Int, Steps)]) -> List<Swing> {
  review_of(month_of(totals)).queue.map(case => case.swing())
}

test "a late upload is weighed as an ordinary day only if it's high" {
  usual_days: List<(Int, Steps)> = [(1, 7000), (2, 7000), (3, 7000)]
  expect swings(usual_days + [(6, 19_999)]) == [Swing { repaired: 0 }]
  expect swings(usual_days + [(6, 20_000)]) == [Swing { repaired: 0, ordinary: -13_000 }]
}

test "an ordinary day is a typical walker's for someone who has no usual day, or a huge one" {
  expect swings([(3, 24_000)]) == [Swing { repaired: 0, ordinary: -16_000 }]
  expect swings([(1, 40_000), (2, 40_000), (3, 40_000), (5, 80_000)]).last()
    == Swing { repaired: 0, ordinary: -72_000 }
}

test "a day that was settled with its copy still in keeps that verdict" {
  var challenge = week([total(:watch, 8000), total(:hand, 80_000)])
  rule(edit challenge, "Ana", 1, :repaired(:recount(16_000)))
  review = review_of(challenge)
  expect review.queue.is_empty() and review.diaries[0].score() == 16_000
}

test "a day that was settled with its burst still in keeps that verdict" {
  var challenge = week([
    walk(:watch, 480, 520, 4000), walk(:phone, 1020, 1030, 9000), walk(:hand, 480, 520, 4000),
  ])
  rule(edit challenge, "Ana", 1, :repaired(:recount(13_000)))
  review = review_of(challenge)
  expect review.queue.is_empty() and review.diaries[0].score() == 13_000
}

test "an ordinary day off is never queued, and someone with no other records isn't taking part" {
  var challenge = typed_by([("Ana", 60_000), ("Bo", 9000), ("Cy", 9000), ("Di", 9000)])
  for walker in ["Ana", "Bo", "Cy"] {
    challenge.records.push(Record { ..on_day(2, total(:hand, 8000)), walker })
  }

  rule(edit challenge, "Bo", 1, :asked)
  challenge.reopen("Cy", march(1))
  expect weighed_queue(challenge).size == 3
  review = review_of(with_days_off(challenge, [1]))
  expect review.queue.is_empty() and review.decided.is_empty()
  expect review.diaries.map(diary => diary.walker) == ["Ana", "Bo", "Cy"]
}

test "the usual day leaves out the days off" {
  challenge = month_of([(2, 5000), (3, 6000), (4, 7000), (5, 12_000), (6, 13_000)])
  (days_off, score, usual) = each((List<Int>(), 43_000, 7000), ([5, 6], 18_000, 6000))
  review = review_of(with_days_off(challenge, days_off))
  expect review.diaries[0].score() == score
  expect review.case(DayKey { walker: "Ana", date: march(2) })?.usual == usual
}

test "an upload after a silent day off keeps its explanation, and its spread stops short" {
  challenge = month_of([(7, 56_007), (14, 56_014), (21, 56_021), (28, 56_028)])
  review = review_of(with_days_off(challenge, [3, 12, 20]))
  cases = review.queue.sorted_by(case => case.id.date)
  expect cases.all(case => case.usual == 8002 and case.finding?.explanation == :late_upload(7))
  repairs: List<Repair?> = [:spread(4), :spread(2), none, :spread(7)]
  expect cases.map(case => case.repair()) == repairs
}

test "a day off that has records doesn't make the next day look like a late upload" {
  challenge = month_of([(1, 8000), (2, 8000), (3, 8000), (4, 8000), (5, 16_000)])
  expect review_of(with_days_off(challenge, [4])).queue.is_empty()
}
