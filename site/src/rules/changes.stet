// Everything that the organizer can do to the saved challenge, apart from Undo.
import time { Date }
import ./challenge { Challenge, Period, Verdict }
import ./merging
import ./record { Record }
import ./sheet { Entry }

pub type Change =
  | decide(Verdict)
  | reopen(walker: Text, date: Date)
  | add(List<Entry>)
  | remove(Record)
  | set_details(name: Text, period: Period)
  | start_over(fresh: Challenge, entries: List<Entry>)

pub fn apply(edit challenge: Challenge, change: Change) {
  // Every verdict was there before, word for word, or else is the one that's being given.
  claim every verdict in challenge.verdicts {
    (old challenge.verdicts).has(verdict) or (change is :decide(given) and verdict == given)
  }

  claim if change is :decide(given) { challenge.verdicts.has(given) }

  // A verdict is only lost if its day is decided again or reopened, or if its walker leaves.
  claim every verdict in old challenge.verdicts {
    challenge.verdicts.has(verdict) or match change {
      :decide(given) => verdict.walker == given.walker and verdict.date == given.date
      :reopen(walker, date) => verdict.walker == walker and verdict.date == date
      :remove(record) =>
        verdict.walker == record.walker and not challenge.team_of.has(record.walker)
      :start_over(_, _) => true
      else => false
    }
  }

  // A record is only lost if it's the one that she removes.
  claim match change {
    :add(_) => challenge.records.starts_with(old challenge.records)
    :remove(record) => merging.is_without(challenge.records, old challenge.records, record)
    :start_over(_, _) => true
    else => challenge.records == old challenge.records
  }

  // A record whose walker had no team would never be counted.
  claim if (if change is :start_over(fresh, _) {
    fresh
  } else {
    old challenge
  }).has_a_team_for_all() {
    challenge.has_a_team_for_all()
  }

  match change {
    :decide(verdict) => challenge.decide(verdict)
    :reopen(walker, date) => challenge.reopen(walker, date)
    :add(entries) => _ = merging.merge(edit challenge, entries)
    :remove(record) => merging.remove(edit challenge, record)
    :set_details(name, period) => (challenge.name, challenge.period) = (name, period)
    :start_over(fresh, entries) => {
      challenge = Challenge { ..fresh, verdicts: [] }
      _ = merging.merge(edit challenge, entries)
    }
  }
}
