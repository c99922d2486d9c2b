// Says what a review has to be, for the claims in review.stet, and has the lemmas that prove them.
// None of this runs. It's kept apart from the code that it checks, even where the two look alike.
import ./case { Case }
import ./challenge { Challenge }
import ./day { Day }
import ./diary { Diary, diary_of }
import ./findings { Finding }
import ./race { Team }
import ./review { weighed }

pub spec fn has_each_walker_once(diaries: [Diary], challenge: Challenge) -> Bool {
  diaries.all_distinct(diary => diary.walker)
    and (every record in challenge.records {
      if challenge.team_of.has(record.walker) and challenge.counts(record.date) {
        any diary in diaries { diary.walker == record.walker }
      }
    })
    and (every walker, team in challenge.team_of {
      if diary_of(challenge, walker, team) returns own and has_something_to_count(own) {
        any diary in diaries { diary.walker == walker }
      }
    })
    and every diary in diaries {
      challenge.team_of.get(diary.walker) == diary.team
        and diary == diary_of(challenge, diary.walker, diary.team)
    }
}

pub spec fn has_something_to_count(diary: Diary) -> Bool {
  any day in diary.days {
    if day.is_off { has_a_share(day, finding_on(day, diary)) } else { not day.records.is_empty() }
  }
}

// It's a late upload whose spread gives something to a day that counts, or would.
spec fn has_a_share(day: Day, finding: Finding?) -> Bool {
  (day.ruling is some(:repaired(:spread(_))) and day.credit() > 0)
    or (finding?.explanation is some(:late_upload(_))
      and finding?.repair is some(repair)
      and day.credit_if(:repaired(repair)) > 0)
}

pub spec fn has_no_other_day_off(cases: [Case], challenge: Challenge) -> Bool {
  every case in cases {
    if challenge.days_off.has(case.id.date) { has_a_share(case.day, case.finding) }
  }
}

// Each day off knows that it is one, and no standing ruling settles it.
pub spec fn has_days_off_marked(diary: Diary, challenge: Challenge) -> Bool {
  every day in diary.days {
    if challenge.days_off.has(day.date) { day.is_off and day.standing_ruling is none }
  }
}

// Each team is there once, with just its own walkers and their scores.
pub spec fn adds_up(teams: [Team], diaries: [Diary]) -> Bool {
  teams.all_distinct(team => team.name)
    and (every diary in diaries {
      any team in teams { team.name == diary.team }
    })
    and every team in teams {
      members = diaries.filter(diary => diary.team == team.name)
      team.walkers == members.size and team.steps == members.sum(diary => diary.score())
    }
}

pub spec fn has_each_doubtful_day_once(queue: [Case], diaries: [Diary]) -> Bool {
  queue.all_distinct(case => case.id)
    and (every diary in diaries {
      every day in diary.days {
        if is_doubtful(day, diary) {
          any case in queue { is_about(case, day, diary) }
        }
      }
    })
    and every case in queue {
      any diary in diaries {
        any day in diary.days { is_about(case, day, diary) and is_doubtful(day, diary) }
      }
    }
}

// Its walker has been asked, or it has no verdict and looks odd, has outlived one or was reopened.
// A day off has to look like a late upload too.
spec fn is_doubtful(day: Day, diary: Diary) -> Bool {
  (day.ruling is some(:asked) and (not day.is_off or finding_on(day, diary) is not none))
    or (day.ruling is none
      and (finding_on(day, diary) is not none
        or ((day.has_lapsed or day.is_reopened) and not day.is_off and not day.records.is_empty())))
}

spec fn finding_on(day: Day, diary: Diary) -> Finding? {
  opaque

  findings.examine(day, findings.usual_steps(diary.days) else findings.typical_steps)
}

pub spec fn is_about(case: Case, day: Day, diary: Diary) -> Bool {
  case.id.walker == diary.walker
    and case.id.date == day.date
    and case.team == diary.team
    and case.day == day
    and case.usual == findings.usual_steps(diary.days)
    and case.finding == finding_on(day, diary)
    and if day.counted() >= 35_000 { case.finding is not none }
}

pub spec fn is_in_order(queue: [Case]) -> Bool {
  every later in 0..queue.size {
    every earlier in 0..later { Int(queue[earlier].stakes) <= Int(queue[later].stakes) }
  }
}

// A team's range comes from just its own cases in the queue, and each case's stakes from those
// ranges.
pub spec fn is_weighed(queue: [Case], teams: [Team]) -> Bool {
  every at, team in teams {
    is_permutation(
      team.swings,
      queue.filter(case => case.team == team.name).map(case => case.swing()),
    )
      and every case in queue {
        if case.team == team.name {
          race.stakes(teams, at, case.swing()) returns _
            and case.stakes == race.stakes(teams, at, case.swing())
        }
      }
  }
}

pub spec fn has_each_day_once(cases: [Case], diaries: [Diary]) -> Bool {
  cases.all_distinct(case => case.id)
    and (every diary in diaries {
      every day in diary.days {
        any case in cases { is_about(case, day, diary) }
      }
    })
    and every case in cases {
      any diary in diaries {
        any day in diary.days { is_about(case, day, diary) }
      }
    }
}

pub proof fn weighing_keeps_the_cases(
  open: [Case],
  teams: [Team],
  queue: [Case],
  diaries: [Diary],
) {
  require every case in open { weighed(case, teams) returns _ }
  require is_permutation(queue, open.map(case => weighed(case, teams)))
  require has_each_doubtful_day_once(open, diaries)
  claim has_each_doubtful_day_once(queue, diaries)
}

pub proof fn weighing_is_by_team(open: [Case], teams: [Team], queue: [Case]) {
  require every case in open { weighed(case, teams) returns _ }
  require is_permutation(queue, open.map(case => weighed(case, teams)))
  require teams.all_distinct(team => team.name)
  require every team in teams {
    team.swings == open.filter(case => case.team == team.name).map(case => case.swing())
  }

  claim is_weighed(queue, teams)

  spec all = open.map(case => weighed(case, teams))
  prove every team in teams {
    is_permutation(
      team.swings,
      queue.filter(case => case.team == team.name).map(case => case.swing()),
    )
  } by {
    same_swings(open, all, team.name)
    permutation_map(
      queue.filter(case => case.team == team.name),
      all.filter(case => case.team == team.name),
      case => case.swing(),
    )
  }
}

proof fn same_swings(before: [Case], after: [Case], name: Text) {
  require before.size == after.size
  require every at, case in after { identical(case, Case { ..before[at], stakes: case.stakes }) }
  claim before.filter(case => case.team == name).map(case => case.swing())
    == after.filter(case => case.team == name).map(case => case.swing())

  if before.size > 0 {
    same_swings(before[..before.size - 1], after[..after.size - 1], name)
  }
}
