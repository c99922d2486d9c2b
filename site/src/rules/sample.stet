// A made-up fortnight with one of each kind of doubtful day. The page opens on it.
import random { Rng }
import time { Date }
import ./challenge { Challenge, Period }
import ./record { Record, Source, Span }
import ./sheet

data Walker { name: Text, team: Text, source: Source, usual: Int }

const walkers: List<Walker> = [
  Walker { name: "Marcus Bell", team: "Sole Mates", source: :hand, usual: 6400 },
  Walker { name: "Hana Sato", team: "Sole Mates", source: :watch, usual: 10_400 },
  Walker { name: "Owen Pryce", team: "Sole Mates", source: :hand, usual: 8900 },
  Walker { name: "Amara Obi", team: "Sole Mates", source: :phone, usual: 11_200 },
  Walker { name: "Priya Nair", team: "Walkie Talkies", source: :watch, usual: 10_300 },
  Walker { name: "Tomás Vega", team: "Walkie Talkies", source: :phone, usual: 10_100 },
  Walker { name: "Lucy Marsh", team: "Walkie Talkies", source: :hand, usual: 8300 },
  Walker { name: "Jonas Weber", team: "Walkie Talkies", source: :phone, usual: 10_200 },
  Walker { name: "Ingrid Holm", team: "Stair Force One", source: :watch, usual: 9800 },
  Walker { name: "Sam Okafor", team: "Stair Force One", source: :phone, usual: 7900 },
  Walker { name: "Mei Lin", team: "Stair Force One", source: :watch, usual: 8100 },
  Walker { name: "Dev Kapoor", team: "Out of Office", source: :hand, usual: 5200 },
  Walker { name: "Ruth Adler", team: "Out of Office", source: :phone, usual: 8200 },
  Walker { name: "Felix Moreau", team: "Out of Office", source: :watch, usual: 9000 },
  Walker { name: "Noor Haddad", team: "Out of Office", source: :phone, usual: 8600 },
]

// These take the place of their walkers' ordinary days.
const odd_days = """
  walker,date,source,start,end,steps,note
  Marcus Bell,2026-03-11,hand,,,60000,Read off my pedometer
  Hana Sato,2026-03-05,watch,07:40,08:25,3980,
  Hana Sato,2026-03-05,watch,18:00,19:00,7140,
  Hana Sato,2026-03-05,hand,18:00,19:00,7000,Treadmill at the gym
  Owen Pryce,2026-03-10,hand,,,9315,
  Owen Pryce,2026-03-10,hand,,,9315,Not sure the form went through
  Priya Nair,2026-03-07,watch,09:30,11:30,11460,
  Priya Nair,2026-03-07,phone,09:50,11:55,13125,
  Priya Nair,2026-03-07,watch,16:10,16:45,2870,
  Tomás Vega,2026-03-09,phone,21:14,21:20,31742,
  Lucy Marsh,2026-03-12,hand,,,874,
  Ingrid Holm,2026-03-14,watch,07:30,10:20,17850,Coast path for the hospice
  Ingrid Holm,2026-03-14,watch,10:45,13:00,13365,
  Ingrid Holm,2026-03-14,watch,14:00,16:05,11250,
  Sam Okafor,2026-03-04,phone,08:05,08:55,4720,
  Sam Okafor,2026-03-04,phone,12:30,13:00,2810,
  Sam Okafor,2026-03-04,phone,17:35,17:55,6840,
  Dev Kapoor,2026-03-06,hand,,,55318,
  Ruth Adler,2026-03-13,phone,,,17390,
  Felix Moreau,2026-03-03,watch,08:10,09:00,4950,
  Felix Moreau,2026-03-03,watch,17:20,18:05,4310,
  Felix Moreau,2026-03-03,phone,,,8875,
  """

// The days of March that a late upload left empty.
const silent_days: List<(Text, Int)> = [("Tomás Vega", 7), ("Tomás Vega", 8), ("Ruth Adler", 12)]

pub fn sample_challenge() -> Challenge {
  period = Period {
    first: Date { year: 2026, month: 3, day: 2 },
    last: Date { year: 2026, month: 3, day: 15 },
  }

  odd_records = sheet.read_sheet(odd_days).entries.map(entry => entry.record)
  var records = copy odd_records, rng = random.new(2026)
  for walker in walkers {
    for date in period.dates() {
      is_odd = odd_records.any(record => record.walker == walker.name and record.date == date)
      if is_odd or silent_days.has((walker.name, Int(date.day))) { continue }
      records.append(ordinary_day(walker, date, edit rng))
    }
  }

  team_of = Map.of(walkers, walker => (walker.name, walker.team))
  Challenge { name: "The March March", period, team_of, records, is_sample: true }
}

// A device sees a morning, a lunchtime and an evening walk. Someone without one types a total.
fn ordinary_day(walker: Walker, date: Date, edit rng: Rng) -> List<Record> {
  steps = walker.usual * rng.between(780, 1220) / 1000
  whole = Record { walker: walker.name, date, source: walker.source, steps }
  if whole.is_typed() { return [whole] }
  var walks = List<Record>()
  for outing in [(7, 35), (12, 25), (17, 40)] {
    (hour, percent) = outing
    share = steps * percent / 100
    from = hour * 60 + rng.below(80)
    walks.push(Record {
      ..whole,
      steps: share,
      span: Span { from, to: from + share / rng.between(80, 110) },
    })
  }

  walks
}
