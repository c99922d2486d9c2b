// Everything that the organizer can do to the saved challenge, apart from Undo.
import time { Date }
import ./adding
import ./challenge { Challenge, DayKey, Period, StandingRuling, Verdict }
import ./diary { diary_of }
import ./record { Record }
import ./removing
import ./sample { sample_challenge }
import ./sheet { Entry }

pub type Change =
  | decide(Verdict)
  | reopen(walker: Text, date: Date)
  | give(StandingRuling)
  | withdraw(StandingRuling)
  | add(List<Entry>)
  | replace_sample(List<Entry>)
  | remove(Record)
  | set_details(name: Text, period: Period, days_off: List<Date>)
  | start_over(fresh: Challenge)

pub fn apply(edit challenge: Challenge, change: Change) {
  // Every verdict was there before, word for word, or else is the one that's being given.
  claim every verdict in challenge.verdicts {
    (old challenge.verdicts).has(verdict) or (change is :decide(given) and verdict == given)
  }

  claim if change is :decide(given) { challenge.verdicts.has(given) }

  // A verdict is only lost if its day is decided again or reopened, or if its walker leaves.
  claim every verdict in old challenge.verdicts {
    challenge.verdicts.has(verdict) or match change {
      :decide(given) => verdict.walker == given.walker and verdict.date == given.date
      :reopen(walker, date) => verdict.walker == walker and verdict.date == date
      :remove(record) =>
        verdict.walker == record.walker and not challenge.team_of.has(record.walker)
      :replace_sample(_) => every record in old challenge.records {
        if record.walker == verdict.walker { sample_challenge().records.has(record) }
      }
      :start_over(_) => true
      else => false
    }
  }

  // The same goes for standing rulings, so importing never makes or alters one.
  claim every given in challenge.standing_rulings {
    (old challenge.standing_rulings).has(given) or (change is :give(new) and given == new)
  }

  claim if change is :give(given) { challenge.standing_rulings.has(given) }
  claim if old challenge.has_no_rival_rulings() { challenge.has_no_rival_rulings() }

  // A standing ruling is only lost if it's replaced or withdrawn, or goes with its walker or with
  // the sample.
  claim every given in old challenge.standing_rulings {
    challenge.standing_rulings.has(given) or match change {
      :give(new) => given.habit == new.habit and given.walker == new.walker
      :withdraw(withdrawn) => given == withdrawn
      :remove(record) => given.walker == record.walker and not challenge.team_of.has(record.walker)
      :replace_sample(_) => every record in old challenge.records {
        if given.walker == record.walker { sample_challenge().records.has(record) }
      }
      :start_over(_) => true
      else => false
    }
  }

  // Nothing that she ruled on the sample, or on an earlier challenge, reaches new people.
  claim every given in challenge.standing_rulings {
    match change {
      :withdraw(withdrawn) => given != withdrawn
      :replace_sample(_) => given.walker is not none
      :start_over(_) => false
      else => true
    }
  }

  // A record is only lost if it's the one that she removes, or came with the sample.
  claim match change {
    :add(_) => challenge.records.starts_with(old challenge.records)
    :remove(record) => removing.is_without(challenge.records, old challenge.records, record)
    :replace_sample(_) => if sample_challenge() returns sample {
      every record in old challenge.records {
        challenge.records.has(record) or sample.records.has(record)
      }
    }
    :start_over(_) => true
    else => challenge.records == old challenge.records
  }

  // Only new entries can move a walker to another team.
  claim if change is :decide(_)
      | :reopen(_, _)
      | :give(_)
      | :withdraw(_)
      | :remove(_)
      | :set_details(_, _, _) {
    every walker, team in challenge.team_of { (old challenge.team_of).get(walker) == team }
  }

  // A record whose walker had no team would never be counted.
  claim if (if change is :start_over(fresh) { fresh } else { old challenge }).has_a_team_for_all() {
    challenge.has_a_team_for_all()
  }

  // Settings changes nothing else, and nothing at all if no day would count.
  claim if change is :set_details(name, period, days_off) {
    if any date in period.dates() { not days_off.has(date) } {
      identical(challenge, Challenge {
        ..old challenge,
        name,
        period,
        days_off: challenge.days_off,
      })
        and every date: Date {
          challenge.days_off.has(date) == (days_off.has(date) and period.dates().has(date))
        }
    } else {
      identical(challenge, old challenge)
    }
  }

  // Only Settings marks a day off.
  claim match change {
    :set_details(_, _, _) => true
    :start_over(_) => challenge.days_off.is_empty()
    :replace_sample(_) => if sample_challenge() returns sample {
      if old challenge.period == sample.period {
        challenge.days_off.is_empty()
      } else {
        challenge.days_off == old challenge.days_off
      }
    }
    else => challenge.days_off == old challenge.days_off
  }

  claim if old challenge.has_sound_days_off() { challenge.has_sound_days_off() }

  match change {
    :decide(verdict) => challenge.decide(verdict)
    :reopen(walker, date) => challenge.reopen(walker, date)
    :give(given) => give(edit challenge, given)
    :withdraw(given) => challenge.standing_rulings.retain(other => other != given)
    :add(entries) => _ = adding.add(edit challenge, entries)
    :replace_sample(entries) => {
      challenge = removing.without_sample(challenge, entries)
      _ = adding.add(edit challenge, entries)
    }
    :remove(record) => removing.remove(edit challenge, record)
    :set_details(name, period, days_off) => challenge.set_details(name, period, days_off)
    :start_over(fresh) => challenge = Challenge {
      ..fresh,
      days_off: [],
      verdicts: [],
      reopened: [],
      standing_rulings: [],
    }
  }
}

// Whatever days she marks, putting them back leaves the challenge exactly as it was. Every score is
// worked out from that alone.
pub proof fn unmarking_loses_nothing(challenge: Challenge, marked: List<Date>) {
  require challenge.has_sound_days_off()
  claim identical(after_marking(after_marking(challenge, marked), challenge.days_off), challenge)
}

spec fn after_marking(challenge: Challenge, days_off: List<Date>) -> Challenge {
  var changed = challenge
  apply(edit changed, :set_details(challenge.name, challenge.period, days_off))
  changed
}

// A new ruling takes over the reopened days that it can settle, even if it says what the old one
// did.
fn give(edit challenge: Challenge, given: StandingRuling) {
  claim identical(challenge, Challenge {
    ..old challenge,
    standing_rulings: challenge.standing_rulings,
    reopened: challenge.reopened,
  })

  if not challenge.standing_rulings.has(given) {
    challenge.standing_rulings.retain(other => not given.replaces(other))
    challenge.standing_rulings.push(given)
  }

  if challenge.reopened.is_empty() { return }
  taken_over = days_settled_by(given, Challenge { ..challenge, reopened: [] })
  challenge.reopened.retain(id => not taken_over.has(id))
}

fn days_settled_by(given: StandingRuling, challenge: Challenge) -> Set<DayKey> {
  var ids = Set<DayKey>()
  for walker, team in challenge.team_of {
    if not given.is_for(walker) { continue }
    for day in diary_of(challenge, walker, team).days {
      if day.standing_ruling == given { ids.add(DayKey { walker, date: day.date }) }
    }
  }

  ids
}
