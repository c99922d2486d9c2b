// Says what adding some entries would do, and what about them the organizer should check first.
import time { Date }
import ./adding
import ./challenge { Challenge }
import ./record { Record, Span, Steps }
import ./roster { is_teamless }
import ./sheet { Entry }

pub data Report {
  added: Int = 0,
  already_there: Int = 0,
  outside: Int = 0,
  on_days_off: Int = 0,
  moves: List<Move> = [],
  namesakes: List<Namesakes> = [],
  newly_teamless: List<Text> = [],
  corrections: List<Correction> = [],
}

// A walker who changes teams.
pub data Move { key walker: Text, from: Text, to: Text }

// One name that the entries put on several teams. It may have moved, or be several people.
pub data Namesakes { key walker: Text, teams: List<Text>, counts_for: Text }

// Whose walking a record is about, and when.
pub data Slot { walker: Text, date: Date, span: Span? }

// The counts of new typed rows, and of saved typed records in the same slot that the entries lack.
pub data Correction { key slot: Slot, new: List<Steps> = [], saved: List<Steps> = [] }

pub fn report_on(take challenge: Challenge, entries: [Entry]) -> Report {
  teams_before = copy challenge.team_of
  receipt = adding.add(edit challenge, entries)
  added = challenge.records[challenge.records.size - receipt.added..]
  Report {
    added: receipt.added,
    already_there: receipt.already_there,
    outside: added.count(record => not challenge.period.has(record.date)),
    on_days_off: added.count(record => challenge.days_off.has(record.date)),
    moves: moves(teams_before, challenge.team_of),
    namesakes: namesakes(receipt.teams_named, challenge.team_of),
    newly_teamless: newly_teamless(teams_before, challenge.team_of),
    corrections: corrections(added, receipt.unmatched),
  }
}

fn moves(before: Map<Text, Text>, after: Map<Text, Text>) -> List<Move> {
  before
    .map((walker, team) => Move { walker, from: team, to: after[walker] })
    .filter(move => move.from != move.to)
}

fn namesakes(named: Map<Text, Set<Text>>, team_of: Map<Text, Text>) -> List<Namesakes> {
  named
    .map((walker, teams) => Namesakes { walker, teams: teams.keys(), counts_for: team_of[walker] })
    .filter(name => name.teams.size > 1)
}

fn newly_teamless(before: Map<Text, Text>, after: Map<Text, Text>) -> List<Text> {
  after.keys().filter(walker => is_teamless(after, walker) and not is_teamless(before, walker))
}

// Typed steps are added up, so a corrected row counts beside the record that it was meant to
// replace.
fn corrections(added: [Record], unmatched: Map<Record, Int>) -> List<Correction> {
  var found = Map<Slot, Correction>()
  for record in added {
    if not record.is_typed() { continue }
    slot = slot_of(record)
    found.get_or_insert(slot, Correction { slot }).new.push(record.steps)
  }

  for record, copies in unmatched {
    if record.is_typed() and edit found.get(slot_of(record)) is some(correction) {
      correction.saved.grow_by(copies, record.steps)
    }
  }

  found.values().filter(correction => not correction.saved.is_empty())
}

fn slot_of(record: Record) -> Slot {
  Slot { walker: record.walker, date: record.date, span: record.span }
}
