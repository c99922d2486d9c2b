// Proves that a standing ruling scores its days as the same verdicts by hand would, and leaves
// every other day's score alone.
import ./challenge { Challenge, Verdict }
import ./diary { Diary, diary_of, lands_nowhere_else, lands_on_its_own_days, own_days }
import ./findings

// `unruled` is the challenge without its standing rulings, and in `by_hand` she has also pressed
// the button on that day's case that the ruling names.
pub proof fn a_settled_day_scores_as_by_hand(
  challenge: Challenge,
  unruled: Challenge,
  by_hand: Challenge,
  verdict: Verdict,
  team: Text,
  at: Size,
) {
  spec walker = verdict.walker

  require identical(unruled, Challenge { ..challenge, standing_rulings: [] })
  require by_hand.period == challenge.period and by_hand.records == challenge.records
  require by_hand.days_off == challenge.days_off
  require by_hand.verdicts.filter(given => given.is_about(walker, verdict.date)) == [verdict]
  require diary_of(challenge, walker, team) returns _ and diary_of(unruled, walker, team) returns _
  require diary_of(by_hand, walker, team) returns _

  spec (ruled, before) = (diary_of(challenge, walker, team), diary_of(unruled, walker, team))

  require at < ruled.days.size and at < before.days.size
  require verdict.date == before.days[at].date and verdict.evidence == before.days[at].records
  require ruled.days[at].standing_ruling is some(given)
    and match (
      given.stance,
      findings.examine(before.days[at], findings.usual_steps(before.days) else 8000)?.repair,
    ) {
      (:repair, some(repair)) => verdict.ruling == :repaired(repair)
      else => verdict.ruling == :accepted
    }

  claim ruled.scores[at] == diary_of(by_hand, walker, team).scores[at]

  spec decided = diary_of(by_hand, walker, team)
  without_rulings(challenge, unruled, walker, team)
  prove by_hand.verdicts.first_where(given => given.is_about(walker, verdict.date)) == verdict
  prove ruled.days[at].ruling == verdict.ruling and ruled.days[at].spread_days() == 1
  prove decided.days[at].ruling == verdict.ruling
  prove not ruled.days[at].is_off and not decided.days[at].is_off
  prove ruled.days[at].records == decided.days[at].records
  prove ruled.days[at].counted() == decided.days[at].counted()
  prove ruled.days[at].credit() == decided.days[at].credit()
  scores_its_credit(ruled, at)
  scores_its_credit(decided, at)
}

pub proof fn no_other_day_scores_differently(
  challenge: Challenge,
  unruled: Challenge,
  walker: Text,
  team: Text,
  at: Size,
) {
  require identical(unruled, Challenge { ..challenge, standing_rulings: [] })
  require diary_of(challenge, walker, team) returns _ and diary_of(unruled, walker, team) returns _

  spec ruled = diary_of(challenge, walker, team)

  require at < ruled.days.size and ruled.days[at].standing_ruling is none

  claim ruled.scores[at] == diary_of(unruled, walker, team).scores[at]

  without_rulings(challenge, unruled, walker, team)
  lands_alike(ruled, diary_of(unruled, walker, team), at)
}

proof fn without_rulings(challenge: Challenge, unruled: Challenge, walker: Text, team: Text) {
  require identical(unruled, Challenge { ..challenge, standing_rulings: [] })
  require diary_of(challenge, walker, team) returns _ and diary_of(unruled, walker, team) returns _
  claim diary_of(unruled, walker, team).days == own_days(challenge, walker)
}

proof fn scores_its_credit(diary: Diary, at: Size) {
  require lands_on_its_own_days(diary.scores, diary.days) and at < diary.days.size
  require not diary.days[at].is_off and not diary.days[at].is_silent()
  require diary.days[at].spread_days() == 1
  claim diary.scores[at] == diary.days[at].credit()
}

// A day that isn't spread can't change what another day scores.
proof fn lands_alike(one: Diary, other: Diary, at: Size) {
  require lands_on_its_own_days(one.scores, one.days) and lands_nowhere_else(one.scores, one.days)
  require lands_on_its_own_days(other.scores, other.days)
    and lands_nowhere_else(other.scores, other.days)
  require at < one.days.size and one.days.size == other.days.size
  require every on, day in one.days {
    day == other.days[on]
      or (on != at
        and day.records == other.days[on].records
        and day.is_off == other.days[on].is_off
        and day.spread_days() == 1
        and other.days[on].spread_days() == 1)
  }

  claim one.scores[at] == other.scores[at]
}
