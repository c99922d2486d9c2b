// Takes records out of a challenge, and with them the walkers who have none left.
import ./challenge { Challenge, Period }
import ./record { Record }
import ./sample { sample_challenge }
import ./sheet { Entry }

// A walker leaves with their last record, so that a misspelled name doesn't dilute a team.
pub fn remove(edit challenge: Challenge, record: Record) {
  claim is_without(challenge.records, old challenge.records, record)

  at = challenge.records.find(record) else return
  _ = challenge.records.remove(at)
  if challenge.records.any(other => other.walker == record.walker) { return }
  keep_walkers(edit challenge, walker => walker != record.walker)
}

// Just one copy of the record has gone, if there was one.
pub spec fn is_without(after: [Record], before: [Record], record: Record) -> Bool {
  if before.has(record) {
    any at in 0..before.size { before[at] == record and after == before.without(at) }
  } else {
    after == before
  }
}

// Every other walker leaves, and so does all that was decided about them.
fn keep_walkers(edit challenge: Challenge, stays: fn(Text) -> Bool) {
  claim challenge.verdicts == (old challenge.verdicts).filter(verdict => stays(verdict.walker))
  claim every given in challenge.standing_rulings { (old challenge.standing_rulings).has(given) }
  claim every given in old challenge.standing_rulings {
    challenge.standing_rulings.has(given) or (given.walker is some(walker) and not stays(walker))
  }

  claim if old challenge.has_no_rival_rulings() { challenge.has_no_rival_rulings() }
  claim every walker, _ in old challenge.team_of { challenge.team_of.has(walker) == stays(walker) }

  challenge.team_of.retain((walker, _) => stays(walker))
  challenge.verdicts.retain(verdict => stays(verdict.walker))
  challenge.reopened.retain(id => stays(id.walker))
  challenge.standing_rulings.retain(given => given.walker.map(walker => stays(walker)) else true)
}

// Takes out what came with the sample, to make way for these entries. The records that the
// organizer added stay, with their walkers, and so do a name and dates that she set.
pub fn without_sample(take challenge: Challenge, entries: [Entry]) -> Challenge {
  claim if old challenge.has_a_team_for_all() { result.has_a_team_for_all() }
  claim if old challenge.has_sound_days_off() { result.has_sound_days_off() }
  claim if old challenge.has_no_rival_rulings() { result.has_no_rival_rulings() }

  sample = sample_challenge()
  made_up = Set.of(sample.records)
  challenge.records.retain(record => not made_up.has(record))
  staying = Set.of(challenge.records.map(record => record.walker))
  keep_walkers(edit challenge, walker => staying.has(walker))

  // A ruling for everyone goes too, so that playing with the sample can't rule on real people.
  challenge.standing_rulings.retain(given => given.walker is not none)
  if challenge.name == sample.name { challenge.name = "Our step challenge" }
  if challenge.period == sample.period {
    challenge.days_off.clear()
    challenge.period =
      busiest_period(challenge.records + entries.map(entry => entry.record)) else sample.period
  }

  Challenge { ..challenge, is_sample: false }
}

// The dates that take in the most records, so that one mistyped year doesn't set the calendar.
fn busiest_period(records: [Record]) -> Period? {
  dates = records.map(record => record.date).sorted()
  var best: Period? = none, most = 0, from = 0
  for to, last in dates {
    while Period.between(dates[from], last) is none { from += 1 }
    if to - from + 1 > most {
      (best, most) = (Period.between(dates[from], last), to - from + 1)
    }
  }

  best
}
