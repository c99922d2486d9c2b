// Works out what a day would count with its mistakes mended. Each step here mends one kind of
// mistake, and findings.stet says which of the steps a repair takes.
import ./counting
import ./day { Day }
import ./findings { Explanation, is_high, is_summary, is_too_fast }
import ./record { Record, Span }
import ./slips { Slip }

// A day's records as they were probably meant, and the typing mistakes that were mended in them.
pub type Mending {
  pub readonly devices: List<Record>,
  pub readonly typed: List<Record>,
  pub readonly mistakes: List<Explanation> = [],
  // What the devices count.
  measured: Int,
  // The steps that are both typed and measured, once they've been looked for.
  copied: Int = 0,
}

pub fn Mending.new(day: Day) -> Mending {
  Mending {
    devices: day.records.filter(record => not record.is_typed()),
    typed: day.records.filter(record => record.is_typed()),
    measured: day.merged - counting.typed_steps(day.records),
  }
}

pub fn Mending.steps(self) -> Int { @measured + counting.typed_steps(@typed) - @copied }

// Returns whether the repeats had added any steps.
pub fn Mending.drop_repeats(edit self) -> Bool {
  var once = List<Record>(), repeated = 0
  for entry in @typed {
    if once.any(other => other.steps == entry.steps and other.span == entry.span) {
      repeated += entry.steps
    } else {
      once.push(entry)
    }
  }

  if repeated == 0 { return false }
  @typed = once
  @mistakes.push(:entered_twice(repeated))
  true
}

// It may have a digit too many, or one too few.
pub fn Mending.mend_the_largest_entry(edit self, usual: Int) {
  largest = @typed.max_by(entry => entry.steps) else return
  (at, steps) = (@typed.find(largest) else panic("it's one of them"), largest.steps)

  // A small entry that has times, or sits beside other records, is just a short walk.
  is_whole_day = @devices.is_empty() and @typed is [only] and only.span is none
  if is_high(steps, usual) {
    @mend_slip(at, slips.too_long(steps, usual))
  } else if is_whole_day {
    @mend_slip(at, slips.too_short(steps, usual))
  }
}

pub fn Mending.mend_every_high_entry(edit self, usual: Int) {
  for at in 0..@typed.size {
    steps = @typed[at].steps
    if is_high(steps, usual) { @mend_slip(at, slips.too_long(steps, usual)) }
  }
}

fn Mending.mend_slip(edit self, at: Size, found: Slip?) {
  slip = found else return
  @typed[at].steps = slip.meant
  @mistakes.push(:typing_slip(slip))
}

// Leaves out every record that's too fast, whether a device sent it or it was typed.
pub fn Mending.drop_bursts(edit self) {
  @typed.retain(entry => not is_too_fast(entry))
  if not @devices.any(is_too_fast) { return }
  @devices.retain(record => not is_too_fast(record))
  @measured = counting.device_steps(@devices)
}

// This is a repair's last step, since any of the others can uncover a copy.
pub fn Mending.count_copies_once(edit self) {
  @copied = copied_steps(@typed, @devices, @measured)
  if @copied > 0 { @mistakes.push(:copied_from_device(@copied)) }
}

// An entry that's too long to be one walk may be a copy of the whole day, as one with no times is.
fn copied_steps(typed: [Record], devices: [Record], measured: Int) -> Int {
  claim 0 <= result <= typed.sum(entry => Int(entry.steps))

  var doubled = 0
  for entry in typed {
    within = entry.span.map(span => in_both(entry.steps, measured_during(span, devices))) else 0
    doubled += if within == 0 and is_summary(entry) {
      in_both(entry.steps, measured)
    } else {
      within
    }
  }

  doubled
}

// Of each two copies, a repair drops the smaller, so that the walker keeps the better figure.
fn in_both(typed: Int, measured: Int) -> Int {
  smaller = min(typed, measured)
  if smaller * 4 >= max(typed, measured) * 3 { smaller } else { 0 }
}

// This looks at the entry's times alone. The day's count may leave out the very walk that was
// copied, in favor of a longer record around it.
fn measured_during(span: Span, devices: [Record]) -> Int {
  counting.timed_steps(devices.filter_map(record => record.trimmed_to(span)))
}
