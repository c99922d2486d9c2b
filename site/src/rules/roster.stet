// Matches the names in new records to the walkers and teams that a challenge already has.
import unicode
import ./record { Record }
import ./sheet { Entry }

pub const no_team = "No team"

// Puts the walker on the entry's team, and returns the record under the name that they already
// have.
pub fn enroll(edit team_of: Map<Text, Text>, entry: Entry) -> Record {
  claim team_of.has(result.walker)
  claim every walker, _ in old team_of { team_of.has(walker) }
  claim result == Record { ..entry.record, walker: result.walker }

  if team_of.get(entry.record.walker) == entry.team { return entry.record }
  walker = known_spelling(team_of.keys(), entry.record.walker)
  team = if entry.team.is_empty() { team_of.get(walker) else no_team } else { entry.team }
  team_of[walker] = known_spelling(team_of.values(), team)
  Record { ..entry.record, walker }
}

fn known_spelling(known: [Text], name: Str) -> Text {
  if known.any(other => other == name) { return name }
  wanted = unicode.name_key(name)
  known.first_where(other => unicode.name_key(other) == wanted) else name
}

// A file may have spelled the team's name its own way.
pub fn is_teamless(team_of: Map<Text, Text>, walker: Str) -> Bool {
  team_of.get(walker) is some(team) and unicode.name_key(team) == unicode.name_key(no_team)
}
