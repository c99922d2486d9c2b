// Draws small challenges that are full of odd days. Ana and Bo walk for Red, and Cy for Blue.
import random
import ./challenge { Challenge }
import ./fixtures { march, on_day, total, walk, week }
import ./record { Record }

pub const walkers: List<Text> = ["Ana", "Bo", "Cy"]
pub const last_day = 5

// `counts` is worked out by hand from the rules in README.md.
pub table Kind | counts: Int {
  silent       | 0
  ordinary     | 8000
  two_walks    | 7000
  extra_zero   | 70_000
  short_digit  | 812
  lump         | 24_002
  overlap      | 9600
  typed_copy   | 17_800
  typed_twice  | 14_000
  burst        | 10_000
  long_walk    | 36_000
  two_totals   | 9000
  big_copy     | 22_000
  fast_copy    | 16_000
}

pub fn records_for(kind: Kind, walker: Str, day: Int) -> List<Record> {
  records: List<Record> = match kind {
    :silent => []
    :ordinary => [total(:phone, 8000)]
    :two_walks => [walk(:watch, 600, 640, 4000), walk(:phone, 480, 510, 3000)]
    :extra_zero => [total(:hand, 70_000)]
    :short_digit => [total(:hand, 812)]
    :lump => [total(:phone, 24_002)]
    :overlap => [walk(:watch, 480, 540, 6000), walk(:phone, 510, 570, 6600)]
    :typed_copy => [total(:hand, 9000), total(:watch, 8800)]
    :typed_twice => [total(:hand, 7000), total(:hand, 7000)]
    :burst => [walk(:watch, 0, 60, 6000), walk(:phone, 100, 110, 4000)]
    :long_walk => [walk(:watch, 480, 840, 36_000)]
    :two_totals => [total(:watch, 9000), total(:phone, 8000)]
    :big_copy => [total(:watch, 11_000), total(:hand, 11_000)]
    :fast_copy => [walk(:phone, 600, 610, 8000), total(:hand, 8000)]
  }

  records.map(record => Record { ..on_day(day, record), walker })
}

// For each walker, the kind of each of their days. Silence and lumps come often, so that there's
// something to spread.
pub fn kinds_from(seed: u32) -> List<List<Kind>> {
  var rng = random.new(seed)
  pool = Kind.all[..] + [Kind.silent, :silent, :silent, :lump, :lump, :ordinary, :ordinary]
  walkers.map(_ => List.filled_by(last_day, _ => pool[rng.below(pool.size)]))
}

pub fn challenge_of(kinds: [List<Kind>]) -> Challenge {
  var challenge = week([])
  challenge.period.last = march(last_day)
  for who, walker in walkers {
    challenge.team_of[walker] = if walker == "Cy" { "Blue" } else { "Red" }
    for at, kind in kinds[who] { challenge.records.append(records_for(kind, walker, at + 1)) }
  }

  challenge
}
