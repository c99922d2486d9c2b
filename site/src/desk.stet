// The page's state: the saved challenge, what follows from it, and the case that's open.
import storage
import time { Date }
import extra/undo
import ./rules/case { Case }
import ./rules/challenge { Challenge, DayKey, Period, Ruling, StandingRuling }
import ./rules/changes { Change }
import ./rules/record { Record }
import ./rules/review { review_of }
import ./rules/sample { sample_challenge }
import ./rules/sheet { Entry }

pub table Screen | label: Str {
  queue          | "Queue"
  standings      | "Standings"
  records        | "Records"
}

data Snapshot { challenge: Challenge, chosen: DayKey? }

var history = undo.History<Snapshot>.new(max_steps: 50)

// Undo would erase another tab's work, so it starts afresh when one saves.
live saved = storage.slot("challenge", sample_challenge(), on.outside_change: @history.clear())

pub live challenge = @saved.value
pub live current = review_of(@challenge)
pub live is_unreadable = @saved.is_unreadable
pub live can_undo = @history.can_undo()

pub var screen = Screen.queue
var chosen: DayKey? = none
live chosen_case = if @chosen is some(id) { @current.case(id) } else { none }
pub live shown_case = if @chosen_case is none { @current.queue.first() } else { @chosen_case }

pub fn go_to(next: Screen) { @screen = next }

pub fn show(id: DayKey) {
  @chosen = id
  @screen = :queue
}

// Moves along the queue, and round its ends. From a day that isn't in it, this goes to its head.
pub fn move_by(places: Int) {
  shown = copy @shown_case?.id
  @chosen = @current.queue
    .find_where(case => case.id == shown)
    .map(at => @current.queue[(at + places).floor_mod(@current.queue.size)].id)
}

// Asking sends a case to the end of its group, so going on from there would skip the rest of them.
pub fn go_on() {
  next = copy @current.queue.first_where(case => case.day.ruling is none)?.id
  if next is none { move_by(1) } else { @chosen = next }
}

// The case stays open after its verdict, so that a second press can't rule on the next walker.
pub fn decide(case: Case, ruling: Ruling) {
  show(case.id)
  save(:decide(case.verdict(ruling)))
}

pub fn reopen(id: DayKey) {
  show(id)
  save(:reopen(id.walker, id.date))
}

// The case that it's given from stays open, as after a verdict.
pub fn give(from: DayKey, given: StandingRuling) {
  show(from)
  save(:give(given))
}

pub fn withdraw(given: StandingRuling) { save(:withdraw(given)) }

pub fn add(entries: [Entry]) { save(:add(entries)) }

pub fn replace_sample(entries: [Entry]) {
  save(:replace_sample(entries))
  (@chosen, @screen) = (none, :queue)
}

pub fn start_over(fresh: Challenge) {
  save(:start_over(fresh))
  (@chosen, @screen) = (none, :queue)
}

pub fn remove(record: Record) { save(:remove(record)) }

pub fn set_details(name: Str, period: Period, days_off: [Date]) {
  save(:set_details(name, period, days_off))
}

fn save(change: Change) {
  before = Snapshot { challenge: @challenge, chosen: @chosen }
  @saved.change(it => changes.apply(edit it, change))
  if @challenge != before.challenge { @history.record(before) }
}

pub fn undo_last() {
  var snapshot = Snapshot { challenge: @challenge, chosen: @chosen }
  if not @history.undo(edit snapshot) { return }
  @saved.set(snapshot.challenge)
  @chosen = snapshot.chosen
}
