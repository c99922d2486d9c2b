// Adds records to a challenge, and takes them out.
import time { Date }
import unicode
import ./challenge { Challenge, Period }
import ./record { Record, Span, Steps }
import ./sample { sample_challenge }
import ./sheet { Entry }

pub const no_team = "No team"

// What a merge did, to show before it's confirmed.
pub data Report {
  added: Int = 0,
  already_there: Int = 0,
  outside: Int = 0,
  on_days_off: Int = 0,
  moves: List<Text> = [],
  namesakes: List<Namesakes> = [],
  newly_teamless: List<Text> = [],
  corrections: List<Correction> = [],
}

// Whose walking a record is about, and when.
pub data Slot { walker: Text, date: Date, span: Span? }

// The counts of new typed rows, and of saved typed records in the same slot that the entries lack.
pub data Correction { key slot: Slot, new: List<Steps> = [], saved: List<Steps> = [] }

// One name that the entries put on several teams. It may have moved, or be several people.
pub data Namesakes { key walker: Text, teams: List<Text>, counts_for: Text }

// Records that the challenge already has are skipped, so a growing export can be added every week.
// A row that the file itself repeats is kept, and left for the organizer to rule on.
pub fn merge(edit challenge: Challenge, entries: [Entry]) -> Report {
  claim identical(challenge, Challenge {
    ..old challenge,
    records: challenge.records,
    team_of: challenge.team_of,
  })

  claim challenge.records.starts_with(old challenge.records)
  claim challenge.records.size == old challenge.records.size + result.added
  claim result.added + result.already_there == entries.size
  claim if old challenge.has_a_team_for_all() { challenge.has_a_team_for_all() }

  // No entry is skipped for a record of another day, source, count or time.
  claim every entry in entries {
    any record in challenge.records { is_same_walking(record, entry.record) }
  }

  teams_before = copy challenge.team_of
  var report = Report {}, unmatched = tally(challenge.records), named = Map<Text, Set<Text>>()
  for at, entry in entries {
    invariant every key, left in unmatched {
      left <= 0 or any kept in challenge.records { is_same_walking(kept, key) }
    }

    invariant every done in entries[..at] {
      any kept in challenge.records { is_same_walking(kept, done.record) }
    }

    record = enroll(edit challenge.team_of, entry)
    if not entry.team.is_empty() {
      named.get_or_insert(record.walker, Set()).add(challenge.team_of[record.walker])
    }

    edit copies = unmatched.get_or_insert(without_note(record), 0)
    if copies > 0 {
      copies -= 1
      report.already_there += 1
      continue
    }

    report.added += 1
    if not challenge.period.has(record.date) { report.outside += 1 }
    if challenge.days_off.has(record.date) { report.on_days_off += 1 }
    challenge.records.push(record)
  }

  Report {
    ..report,
    moves: moves(teams_before, challenge.team_of),
    namesakes: namesakes(named, challenge.team_of),
    newly_teamless: newly_teamless(teams_before, challenge.team_of),
    corrections: corrections(challenge.records[challenge.records.size - report.added..], unmatched),
  }
}

// Typed steps are added up, so a corrected row counts beside the record that it was meant to
// replace. `lacking` says how many copies of each saved record no entry matched.
fn corrections(added: [Record], lacking: Map<Record, Int>) -> List<Correction> {
  var found = Map<Slot, Correction>()
  for record in added {
    if not record.is_typed() { continue }
    slot = slot_of(record)
    found.get_or_insert(slot, Correction { slot }).new.push(record.steps)
  }

  for record, copies in lacking {
    if record.is_typed() and edit found.get(slot_of(record)) is some(correction) {
      correction.saved.grow_by(copies, record.steps)
    }
  }

  found.values().filter(correction => not correction.saved.is_empty())
}

fn slot_of(record: Record) -> Slot {
  Slot { walker: record.walker, date: record.date, span: record.span }
}

spec fn is_same_walking(a: Record, b: Record) -> Bool {
  a.date == b.date and a.source == b.source and a.steps == b.steps and a.span == b.span
}

pub fn preview(take challenge: Challenge, entries: [Entry]) -> Report {
  merge(edit challenge, entries)
}

fn without_note(record: Record) -> Record { Record { ..record, note: "" } }

fn tally(records: [Record]) -> Map<Record, Int> {
  claim every key, _ in result {
    any record in records { is_same_walking(record, key) }
  }

  var copies = Map<Record, Int>()
  for record in records { copies.get_or_insert(without_note(record), 0) += 1 }
  copies
}

// Puts the walker on the entry's team, and returns the record under the name that they already
// have.
fn enroll(edit team_of: Map<Text, Text>, entry: Entry) -> Record {
  claim team_of.has(result.walker)
  claim every walker, _ in old team_of { team_of.has(walker) }
  claim result == Record { ..entry.record, walker: result.walker }

  if team_of.get(entry.record.walker) == entry.team { return entry.record }
  walker = known_spelling(team_of.keys(), entry.record.walker)
  team = if entry.team.is_empty() { team_of.get(walker) else no_team } else { entry.team }
  team_of[walker] = known_spelling(team_of.values(), team)
  Record { ..entry.record, walker }
}

fn known_spelling(known: [Text], name: Str) -> Text {
  if known.any(other => other == name) { return name }
  wanted = unicode.name_key(name)
  known.first_where(other => unicode.name_key(other) == wanted) else name
}

fn moves(before: Map<Text, Text>, after: Map<Text, Text>) -> List<Text> {
  var sentences = List<Text>()
  for walker, team in before {
    if after.get(walker) is some(joined) and joined != team {
      sentences.push("{walker} moves from {team} to {joined}.")
    }
  }

  sentences
}

fn newly_teamless(before: Map<Text, Text>, after: Map<Text, Text>) -> List<Text> {
  after.keys().filter(walker => is_teamless(after, walker) and not is_teamless(before, walker))
}

// A file may have spelled the team's name its own way.
fn is_teamless(team_of: Map<Text, Text>, walker: Str) -> Bool {
  team_of.get(walker) is some(team) and unicode.name_key(team) == unicode.name_key(no_team)
}

fn namesakes(named: Map<Text, Set<Text>>, team_of: Map<Text, Text>) -> List<Namesakes> {
  named
    .map((walker, teams) => Namesakes { walker, teams: teams.keys(), counts_for: team_of[walker] })
    .filter(name => name.teams.size > 1)
}

// Takes out what came with the sample, to make way for these entries. Whatever the organizer has
// added or changed stays.
pub fn without_sample(take challenge: Challenge, entries: [Entry]) -> Challenge {
  claim if old challenge.has_a_team_for_all() { result.has_a_team_for_all() }
  claim if old challenge.has_sound_days_off() { result.has_sound_days_off() }

  sample = sample_challenge()
  made_up = Set.of(sample.records)
  challenge.records.retain(record => not made_up.has(record))
  staying = Set.of(challenge.records.map(record => record.walker))
  challenge.team_of.retain((walker, _) => staying.has(walker))
  challenge.verdicts.retain(verdict => staying.has(verdict.walker))
  challenge.reopened.retain(id => staying.has(id.walker))

  // A ruling for everyone goes too, so that playing with the sample can't rule on real people.
  challenge.standing_rulings.retain(given => given.walker is some(walker) and staying.has(walker))
  if challenge.name == sample.name { challenge.name = "Our step challenge" }
  if challenge.period == sample.period {
    challenge.days_off.clear()
    challenge.period =
      busiest_period(challenge.records + entries.map(entry => entry.record)) else sample.period
  }

  Challenge { ..challenge, is_sample: false }
}

// The dates that take in the most records, so that one mistyped year doesn't set the calendar.
fn busiest_period(records: [Record]) -> Period? {
  dates = records.map(record => record.date).sorted()
  var best: Period? = none, most = 0, from = 0
  for to, last in dates {
    while Period.between(dates[from], last) is none { from += 1 }
    if to - from + 1 > most {
      (best, most) = (Period.between(dates[from], last), to - from + 1)
    }
  }

  best
}

// A walker leaves with their last record, so that a misspelled name doesn't dilute a team.
pub fn remove(edit challenge: Challenge, record: Record) {
  claim is_without(challenge.records, old challenge.records, record)

  at = challenge.records.find(record) else return
  _ = challenge.records.remove(at)
  if challenge.records.any(other => other.walker == record.walker) { return }
  challenge.team_of.retain((walker, _) => walker != record.walker)
  challenge.verdicts.retain(verdict => verdict.walker != record.walker)
  challenge.reopened.retain(id => id.walker != record.walker)
  challenge.standing_rulings.retain(given => not given.names(record.walker))
}

// Just one copy of the record has gone, if there was one.
pub spec fn is_without(after: [Record], before: [Record], record: Record) -> Bool {
  if before.has(record) {
    any at in 0..before.size { before[at] == record and after == before.without(at) }
  } else {
    after == before
  }
}
