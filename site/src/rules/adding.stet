// Adds records to a challenge.
import ./challenge { Challenge }
import ./record { Record }
import ./roster
import ./sheet { Entry }

// How the entries compared with what the challenge had.
pub data Receipt {
  added: Int,
  already_there: Int,
  // How many copies of each saved record no entry matched, leaving notes aside.
  unmatched: Map<Record, Int>,
  // The teams that the entries named for each walker.
  teams_named: Map<Text, Set<Text>>,
}

// Records that the challenge already has are skipped, so a growing export can be added every week.
// A row that the file itself repeats is kept, and left for the organizer to rule on.
pub fn add(edit challenge: Challenge, entries: [Entry]) -> Receipt {
  claim identical(challenge, Challenge {
    ..old challenge,
    records: challenge.records,
    team_of: challenge.team_of,
  })

  claim challenge.records.starts_with(old challenge.records)
  claim challenge.records.size == old challenge.records.size + result.added
  claim result.added + result.already_there == entries.size
  claim if old challenge.has_a_team_for_all() { challenge.has_a_team_for_all() }

  // No entry is skipped for a record of another day, source, count or time.
  claim every entry in entries {
    any record in challenge.records { is_same_walking(record, entry.record) }
  }

  var added = 0, already_there = 0
  var unmatched = tally(challenge.records), teams_named = Map<Text, Set<Text>>()
  for at, entry in entries {
    invariant every key, left in unmatched {
      left <= 0 or any kept in challenge.records { is_same_walking(kept, key) }
    }

    invariant every done in entries[..at] {
      any kept in challenge.records { is_same_walking(kept, done.record) }
    }

    record = roster.enroll(edit challenge.team_of, entry)
    if not entry.team.is_empty() {
      teams_named.get_or_insert(record.walker, Set()).add(challenge.team_of[record.walker])
    }

    edit copies = unmatched.get_or_insert(without_note(record), 0)
    if copies > 0 {
      copies -= 1
      already_there += 1
    } else {
      challenge.records.push(record)
      added += 1
    }
  }

  Receipt { added, already_there, unmatched, teams_named }
}

spec fn is_same_walking(a: Record, b: Record) -> Bool {
  a.date == b.date and a.source == b.source and a.steps == b.steps and a.span == b.span
}

fn without_note(record: Record) -> Record { Record { ..record, note: "" } }

fn tally(records: [Record]) -> Map<Record, Int> {
  claim every key, _ in result {
    any record in records { is_same_walking(record, key) }
  }

  var copies = Map<Record, Int>()
  for record in records { copies.get_or_insert(without_note(record), 0) += 1 }
  copies
}
