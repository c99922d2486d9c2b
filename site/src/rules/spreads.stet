// Proves what a spread is worth, from just the saved records, verdicts and days off.
import ./challenge { Challenge, SpreadDays, Verdict }
import ./counting
import ./day { share_of }
import ./diary { diary_of, on_date, records_of }

// Each day of a spread scores the share that it would with no days off, unless it's off itself.
pub proof fn every_share_is_scored(
  challenge: Challenge,
  verdict: Verdict,
  days: SpreadDays,
  team: Text,
  at: Size,
) {
  spec (walker, dates) = (verdict.walker, challenge.period.dates())

  require diary_of(challenge, walker, team) returns _
  require days - 1 <= at < dates.size and dates[at] == verdict.date
  require challenge.verdicts.first_where(given => given.is_about(walker, dates[at])) == verdict
  require verdict.ruling == :repaired(:spread(days))

  // It hasn't lapsed. Only an upload on a day that counts lapses for a day off.
  require verdict.evidence == on_date(records_of(challenge, walker), dates[at])
    and verdict.evidence.size > 0
  require every on in at + 1 - days..at {
    on_date(records_of(challenge, walker), dates[on]).is_empty()
      and (challenge.days_off.has(dates[at]) or not challenge.days_off.has(dates[on]))
  }

  claim every on in at + 1 - days..=at {
    diary_of(challenge, walker, team).scores[on]
      == if challenge.days_off.has(dates[on]) {
        0
      } else {
        share_of(counting.counted_steps(verdict.evidence), days, at - on)
      }
  }

  spec (diary, day) =
    (diary_of(challenge, walker, team), diary_of(challenge, walker, team).days[at])

  // The day has the records that she saw, and room for the spread, so the verdict applies.
  prove day.records == verdict.evidence
  prove every on in at + 1 - days..at { diary.days[on].is_silent() }
  prove day.ruling == verdict.ruling
  prove day.spread_days() == days and not day.is_silent()
  prove day.is_off or day.credit() == day.merged
}
