import ./fixtures { total, walk }
import ./record { Span, Steps }

expect counted_steps([]) == 0

test "a shared half hour counts once, for whichever of two equally long records gives more" {
  records = [walk(:watch, 480, 540, 6000), walk(:phone, 510, 570, 6600)]
  expect sent_in_steps(records) == 12_600
  expect counted_steps(records) == 3000 + 6600
  expect steps_by_watch(records) == 6000 + 3300
}

test "among equally long records, one may win at one end and be cut at the other" {
  records = [walk(:watch, 0, 60, 6000), walk(:phone, 30, 90, 4800), walk(:watch, 60, 120, 600)]
  expect counted_steps(records) == 6000 + 2400 + 300
}

test "a walk inside a longer record earns once" {
  all_day = [walk(:watch, 0, 1439, 8000), walk(:phone, 480, 540, 6000)]
  expect counted_steps(all_day) == 8000
  expect counted_steps(all_day + [total(:hand, 1500)]) == 9500
  expect counted_steps([walk(:watch, 480, 540, 3000), walk(:phone, 490, 520, 3000)]) == 3000
}

test "a walk across two of a watch's hours earns once" {
  hours = [walk(:watch, 480, 540, 2000), walk(:watch, 540, 600, 1000)]
  expect counted_steps(hours + [walk(:phone, 520, 550, 3000)]) == 3000
}

test "a long record is left out if the walks inside it come to more" {
  walks = [walk(:watch, 480, 510, 3000), walk(:watch, 660, 690, 3300)]
  expect counted_steps(walks + [walk(:phone, 480, 720, 5000)]) == 6300
}

test "the shorter record is the one that's cut, though it's the faster" {
  expect counted_steps([walk(:watch, 480, 540, 4800), walk(:phone, 530, 560, 3600)]) == 4800 + 2400
}

test "a record for every minute, beside one for every hour, earns the higher count once" {
  minutes = List.filled_by(960, at => walk(:phone, 360 + at, 361 + at, 10))
  hours = List.filled_by(16, at => walk(:watch, 360 + at * 60, 420 + at * 60, 660))
  expect counted_steps(minutes + hours) == 10_560
}

test "walks that only touch share no minute" {
  expect counted_steps([walk(:watch, 0, 60, 6001), walk(:phone, 60, 1440, 77)]) == 6078
}

test "a device's total for the day is never added to another device's steps" {
  expect counted_steps([total(:phone, 9000), walk(:watch, 480, 540, 6000)]) == 9000
  expect counted_steps([total(:phone, 5000), walk(:watch, 480, 540, 6000)]) == 6000
  expect counted_steps([total(:phone, 9000), total(:watch, 9100)]) == 9100
}

test "typed steps are added in full, however high" {
  expect counted_steps([total(:hand, 600_000), walk(:watch, 480, 540, 6000)]) == 606_000
  expect counted_steps([walk(:hand, 480, 540, 5000), walk(:watch, 480, 540, 6000)]) == 11_000
}

test "slow records don't interleave their steps to earn twice" {
  expect counted_steps([walk(:watch, 0, 600, 100), walk(:phone, 0, 600, 101)]) == 101
}

test "two devices on one walk earn the higher count" (span: Span, a: Steps, b: Steps) {
  records = [walk(:watch, span.from, span.to, a), walk(:phone, span.from, span.to, b)]
  expect counted_steps(records) == max(a, b)
}

test "syncing again, in any order, earns nothing more" (records: List<Record>) {
  expect device_steps(records + records.reversed()) == device_steps(records)
}

test "walks that don't overlap keep every step" (counts: List<Steps>) {
  var records = List<Record>()
  for hour in 0..min(24, counts.size) {
    records.push(walk(:phone, hour * 60, hour * 60 + 60, counts[hour]))
  }

  expect counted_steps(records) == sent_in_steps(records)
}
