import ./day { Silence }
import ./fixtures { march, total, walk }
import ./record { Source, Span }

fn found(records: [Record], silent_before: Size = 0, usual: Int = 8000) -> Finding? {
  examine(Day(march(7), records, silence: Silence(days: silent_before)), usual)
}

test "ordinary days raise no doubt" {
  expect found([]) is none
  expect found([total(:hand, 19_999)]) is none
  expect found([total(:phone, 9000)], silent_before: 2) is none
  expect found([total(:phone, 7000), total(:hand, 800)]) is none
  expect found([walk(:hand, 600, 610, 800)]) is none
  expect found([walk(:watch, 0, 60, 6000), walk(:phone, 58, 90, 3000)]) is none
}

test "a day is high at 35,000, or at 20,000 if that's two and a half usual days" {
  expect found([total(:phone, 35_000)], usual: 19_000) is not none
  expect found([total(:phone, 34_999)], usual: 19_000) is none
  expect found([total(:phone, 20_000)], usual: 8000) is not none
  expect found([total(:phone, 20_000)], usual: 8001) is none
  expect found([total(:phone, 19_999)], usual: 1000) is none
}

test "an overlap is queued once it doubles 500 steps" {
  expect found([total(:watch, 8000), total(:phone, 500)])?.explanation == :overlap(500)
  expect found([total(:watch, 8000), total(:phone, 499)]) is none
}

test "a lump after silence is a late upload" {
  spread = Finding { explanation: :late_upload(3), repair: :spread(3) }
  expect found([total(:phone, 25_001)], silent_before: 2) == spread
  expect found([walk(:phone, 480, 483, 25_001)], silent_before: 2) == spread
  expect found([total(:phone, 60_001)], silent_before: 30)?.explanation == :late_upload(7)
}

test "silence doesn't excuse any lump, or turn a measured walk into one" {
  expect found([total(:phone, 90_001)], silent_before: 1) == with_recount(:unexplained, 8000)
  expect found([walk(:watch, 480, 720, 25_000)], silent_before: 2)
    == with_recount(:long_walk(240), 8000)
}

test "a slip's repair changes only the typed entry" {
  slip = Slip { kind: :extra_zero, typed: 60_000, meant: 6000 }
  expect found([total(:hand, 60_000), total(:phone, 700)]) == with_recount(:typing_slip(slip), 6700)
}

test "a slip can be in the walker's favor to repair" {
  expect found([total(:hand, 812)])?.repair == some(:recount(8120))
}

test "a form sent three times counts once" {
  entry = total(:hand, 7000)
  expect found([entry, entry, entry]) == with_recount(:entered_twice(14_000), 7000)
}

test "a typed copy of a device's count keeps the better figure" {
  expect found([total(:hand, 9000), total(:watch, 8800)])
    == with_recount(:copied_from_device(8800), 9000)
  expect found([walk(:hand, 0, 30, 2900), walk(:watch, 0, 90, 9000)])
    == with_recount(:copied_from_device(2900), 9000)
}

test "a typed copy of a walk is noticed, whichever record of that walk counts" {
  phone = walk(:phone, 490, 520, 3000)
  expect found([walk(:watch, 0, 1439, 8000), phone, walk(:hand, 490, 520, 3000)])
    == with_recount(:copied_from_device(3000), 8000)
  expect found([walk(:watch, 480, 540, 3000), phone, walk(:hand, 480, 540, 3000)])
    == with_recount(:copied_from_device(3000), 3000)
}

test "a long walk lasts as long as the records that count" {
  walks = [walk(:watch, 480, 600, 12_000), walk(:watch, 660, 780, 13_000)]
  expect found(walks + [walk(:phone, 0, 1439, 20_000)]) == with_recount(:long_walk(240), 8000)
}

test "an impossible burst can be left out" {
  expect found([walk(:watch, 0, 60, 6000), walk(:phone, 100, 110, 4000)])
    == with_recount(:impossible_pace(400), 6000)
}

test "an overlap offers the watch's count, if that differs" {
  expect found([walk(:watch, 0, 60, 6000), walk(:phone, 0, 60, 6600)])
    == with_recount(:overlap(6000), 6000)
  expect found([walk(:watch, 0, 60, 6600), walk(:phone, 0, 60, 6000)])
    == Finding { explanation: :overlap(6000), repair: none }
}

test "the watch's count isn't offered when it's above the day's" {
  expect found([walk(:phone, 0, 1439, 8000), walk(:watch, 480, 540, 6000)])
    == Finding { explanation: :overlap(6000), repair: none }
}

test "an overlap doesn't hide a huge total" {
  expect found([total(:phone, 61_234), total(:watch, 5000)])?.explanation == :unexplained
}

test "a huge count is shown even if it's claimed every day" {
  expect found([total(:phone, 60_000)], usual: 60_000) == with_recount(:unexplained, 8000)
}

test "the usual day is a median that leaves silent days out" {
  days = [0, 0, 0, 5000, 90_000, 7000].map(steps => Day(march(1), [total(:hand, steps)]))
  expect usual_steps(days) == 7000
  expect usual_steps(days[..5]) is none
}

fn usual_of(records: [Record], silent_before: Size) -> Size? {
  usual_steps(List.filled(3, Day(march(7), records, silence: Silence(days: silent_before))))
}

test "a big upload is taken at its daily average, over a week at most and rounded down" {
  expect usual_of([total(:phone, 20_000)], 1) == 10_000
  expect usual_of([total(:hand, 20_000)], 2) == 6666
  expect usual_of([total(:phone, 70_006)], 30) == 10_000
  expect usual_of([walk(:phone, 0, 100, 25_100)], 1) == 12_550
  expect usual_of([total(:hand, 10_001), walk(:watch, 0, 100, 9999)], 1) == 10_000
}

test "for the usual day, a day that isn't a big upload is taken as it counts" {
  expect usual_of([total(:phone, 19_999)], 1) == 19_999
  expect usual_of([total(:phone, 56_000)], 0) == 56_000
  expect usual_of([walk(:phone, 0, 100, 25_000)], 1) == 25_000
  expect usual_of([total(:hand, 10_000), walk(:watch, 0, 100, 10_000)], 1) == 20_000
}

test "a suggested repair does just what it says" (records: List<Record>, silent: u8, usual: u16) {
  day = Day(march(7), records, silence: Silence(days: silent))
  match examine(day, usual)?.repair {
    some(:recount(steps)) => expect day.credit_if(:repaired(:recount(steps))) == steps
    some(:spread(days)) => expect days <= Int(silent) + 1
    none => {}
  }
}

test "two walks that were both typed in again are both counted once" {
  walks = [walk(:watch, 480, 540, 4000), walk(:watch, 1080, 1140, 5000)]
  expect found(walks + walks.map(measured => Record { ..measured, source: :hand }))
    == with_recount(:copied_from_device(9000), 9000)
}

type WalkSteps = Int where 1 <= it <= 4000
data Outing { measured: WalkSteps, is_typed_too: Bool }

test "whichever walks were typed in again, the repair counts what was walked" (
  outings: [Outing; 4],
) {
  var records = List<Record>()
  for hour, outing in outings {
    measured = walk(:watch, hour * 60, hour * 60 + 60, outing.measured)
    records.push(measured)
    if outing.is_typed_too { records.push(Record { ..measured, source: :hand }) }
  }

  walked = outings.sum(outing => Int(outing.measured))
  doubled = counting.sent_in_steps(records) - walked
  for arrival in [records, records.reversed()] {
    if doubled == 0 {
      expect found(arrival) is none
    } else {
      expect found(arrival) == with_recount(:copied_from_device(doubled), walked)
    }
  }
}

test "a huge count for the whole day isn't called a measured walk" {
  expect found([walk(:watch, 0, 1439, 300_000)]) == with_recount(:unexplained, 8000)
  expect found([walk(:watch, 360, 1080, 70_000)]) == with_recount(:long_walk(720), 8000)
}

type BigDay = Int where 35_000 <= it <= 200_000
type EdgeHour = Int where 0 <= it <= 4

test "times that take in the whole waking day explain no more than a total does" (
  steps: BigDay,
  hours_after_midnight: EdgeHour,
  hours_before_midnight: EdgeHour,
  usual: u16,
) {
  timed = walk(:watch, hours_after_midnight * 60, (24 - hours_before_midnight) * 60, steps)
  expect found([timed], usual: usual) == found([total(:watch, steps)], usual: usual)
}

test "a record is a lump from a minute over twelve hours" {
  (twelve_hours, longer) = ([walk(:watch, 480, 1200, 49_000)], [walk(:watch, 480, 1201, 49_000)])
  expect found(twelve_hours, silent_before: 6) == with_recount(:long_walk(720), 8000)
  expect found(longer, silent_before: 6)?.explanation == :late_upload(7)
  expect usual_of(twelve_hours, 6) == 49_000 and usual_of(longer, 6) == 7000
}

type DaySteps = Int where 4000 <= it <= 16_000
type Mistake = extra_zero | sent_twice | sent_three_times

test "however an entry was mistyped, its repair counts a copied walk once and any other in full" (
  meant: DaySteps,
  measured: DaySteps,
  mistake: Mistake,
  is_timed: Bool,
) {
  entry = if is_timed { walk(:hand, 480, 720, meant) } else { total(:hand, meant) }
  var device: List<Record> = [Record { ..entry, source: :watch, steps: measured }]
  if is_timed { device.push(walk(:watch, 900, 930, 2000)) }

  typed: List<Record> = match mistake {
    :extra_zero => [Record { ..entry, steps: meant * 10 }]
    :sent_twice => [entry, entry]
    :sent_three_times => [entry, entry, entry]
  }

  is_copy = meant * 4 >= measured * 3 and measured * 4 >= meant * 3
  walked = (if is_copy { max(meant, measured) } else { meant + measured })
    + if is_timed { 2000 } else { 0 }
  for arrival in [device + typed, typed + device] {
    expect found(arrival, usual: meant)?.repair == some(:recount(walked))
  }
}

type Hour = Int where 0 <= it <= 23
type DeviceDay = one_total | one_summary | two_walks

test "a typed entry is a copy of what was measured in its times, or in the day if it's a long one" (
  typed: DaySteps,
  measured: DaySteps,
  device_day: DeviceDay,
  hours: (Hour, Hour),
  is_sent_twice: Bool,
) {
  (from, to) = (min(hours.0, hours.1) * 60, max(hours.0, hours.1) * 60 + 60)
  device: List<Record> = match device_day {
    :one_total => [total(:watch, measured)]
    :one_summary => [walk(:watch, 0, 1440, measured)]
    :two_walks => [
      walk(:watch, 360, 420, measured / 2),
      walk(:phone, 1260, 1320, measured - measured / 2),
    ]
  }

  entry = walk(:hand, from, to, typed)
  if is_too_fast(entry) { return }
  within = device.sum(record => record.steps_during(Span { from, to }))
  originals: List<Int> = if to - from > 720 { [within, measured] } else { [within] }
  doubled = originals
      .first_where(steps => steps * 4 >= typed * 3 and typed * 4 >= steps * 3)
      .map(steps => min(steps, typed))
    else 0
  finding = found(device + List.filled(if is_sent_twice { 2 } else { 1 }, entry), usual: 16_000)
  if doubled == 0 and not is_sent_twice {
    expect finding is none
  } else {
    expect finding?.repair == some(:recount(measured + typed - doubled))
  }
}

type BurstPace = Int where 251 <= it <= 3000
type TimesSent = Int where 0 <= it <= 3
data Burst { hour: Hour, pace: BurstPace, is_watch: Bool }
type Bursts = List<Burst> where 1 <= it.size <= 2

test "whatever was mistyped beside a burst, its pace is named and the repair counts what was walked" (
  bursts: Bursts,
  meant: DaySteps,
  measured: DaySteps,
  has_extra_zero: Bool,
  times_sent: TimesSent,
  is_timed: Bool,
) {
  entry = if is_timed { walk(:hand, 480, 720, meant) } else { total(:hand, meant) }
  var records: List<Record> = [Record { ..entry, source: :watch, steps: measured }]
  records.grow_by(times_sent, Record {
    ..entry,
    steps: if has_extra_zero { meant * 10 } else { meant },
  })

  for burst in bursts {
    source: Source = if burst.is_watch { :watch } else { :phone }
    records.push(walk(source, burst.hour * 60, burst.hour * 60 + 10, burst.pace * 10))
  }

  typed = if times_sent > 0 { meant } else { 0 }
  is_copy = typed * 4 >= measured * 3 and measured * 4 >= typed * 3
  walked = if is_copy { max(typed, measured) } else { typed + measured }
  for arrival in [records, records.reversed()] {
    finding = found(arrival, usual: meant)
    expect finding?.explanation == :impossible_pace(bursts.map(burst => burst.pace).max() else 0)
    expect finding?.repair == some(:recount(walked))
  }
}

test "a small entry beside a burst is a short walk, and not a slip" {
  expect found([walk(:phone, 0, 10, 9000), total(:hand, 812)])
    == with_recount(:impossible_pace(900), 812)
}

test "a burst after silence is a late upload, unless an entry was sent twice" {
  (burst, entry) = (walk(:phone, 480, 490, 24_000), total(:hand, 500))
  expect found([burst, entry], silent_before: 2)?.explanation == :late_upload(3)
  expect found([burst, entry, entry], silent_before: 2) == Finding {
    ..with_recount(:impossible_pace(2400), 500),
    other_mistakes: [:entered_twice(500)],
  }
}
