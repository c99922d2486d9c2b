// Tries the rule for overlapping records on drawn days: against a slow model that's written from
// the rule's words, and against what the walker really walked.
import ./counting { counted_steps, steps_by_watch }
import ./fixtures { total, walk }
import ./record { Source, minutes_a_day }

// There are few times to choose from, so that records often overlap, touch or are equally long.
const slot_minutes = 7

type Slot = Int where 0 <= it < 8
data Sketch { is_watch: Bool, start: Slot, extra_slots: Slot, pace: u8, odd_steps: Slot }
type Sketches = List<Sketch> where it.size <= 6

fn device(is_watch: Bool) -> Source {
  if is_watch { :watch } else { :phone }
}

fn drawn(sketch: Sketch) -> Record {
  from = sketch.start * slot_minutes
  minutes = (1 + sketch.extra_slots) * slot_minutes
  walk(device(sketch.is_watch), from, from + minutes, minutes * sketch.pace + sketch.odd_steps)
}

fn span_of(record: Record) -> Span { record.span else Span { from: 0, to: minutes_a_day } }

// Tries every way to count some of the records, longest first. Each one gets the minutes that those
// before it haven't taken.
fn highest_total(left: [Record], taken: [Span] = []) -> Int {
  var highest = 0
  for at, record in left {
    span = span_of(record)
    if taken.any(other => other.minutes() < span.minutes()) { continue }
    var kept = 0
    for minute in span.from..span.to {
      if taken.any(other => other.from <= minute < other.to) { continue }
      gone = minute - span.from
      kept += record.steps * (gone + 1) / span.minutes() - record.steps * gone / span.minutes()
    }

    highest = max(highest, kept + highest_total(left[..at] + left[at + 1..], taken + [span]))
  }

  highest
}

test "a day counts the highest total that the rule allows" (sketches: Sketches, whole_day: u16?) {
  var records = sketches.map(drawn)
  if whole_day is some(steps) { records.push(total(:phone, steps)) }
  expect counted_steps(records) == highest_total(records)
}

test "one more device record never lowers the count" (sketches: Sketches, more: Sketch) {
  records = sketches.map(drawn)
  expect counted_steps(records + [drawn(more)]) >= counted_steps(records)
}

// A device reports the true steps of one, two, four or eight hours, counted off from midnight.
data Report { is_watch: Bool, hour: Slot, doublings: Slot }

test "true reports by the hour, or by longer stretches, earn no more than was walked" (
  hourly: [u16; 8],
  reports: List<Report>,
) {
  records = reports.map(report => {
    hours = 1 << (report.doublings % 4)
    first = report.hour / hours * hours
    steps = hourly[first..first + hours].sum(count => Int(count))
    walk(device(report.is_watch), first * 60, (first + hours) * 60, steps)
  })

  walked = hourly.sum(count => Int(count))
  expect counted_steps(records) <= walked
  expect counted_steps(records + [walk(:watch, 0, 480, walked)]) == walked
}

// The README's words for "Go by the watch", a minute at a time. Paces are whole and all different,
// so there's no rounding and no tie.
test "going by the watch gives it its minutes, and each other to the fastest record" (
  sketches: Sketches,
  whole_day: u16,
  typed: u16,
) {
  paced = List.filled_by(sketches.size, at => {
    Sketch { ..sketches[at], pace: sketches[at].pace % 40 * 6 + u8(at), odd_steps: 0 }
  })

  var by_minutes = 0
  for minute in 0..16 * slot_minutes {
    there = paced.filter(sketch => drawn(sketch).covers(minute))
    watches = there.filter(sketch => sketch.is_watch)
    by_minutes += (if watches.is_empty() { there } else { watches })
        .map(sketch => Int(sketch.pace))
        .max()
      else 0
  }

  records = paced.map(drawn) + [total(:phone, whole_day), total(:hand, typed)]
  expect steps_by_watch(records) == max(by_minutes, whole_day) + typed
}
