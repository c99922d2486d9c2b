// Plays drawn sessions beside a plain model, in which the organizer has no standing rulings and
// gives every one of their verdicts by hand.
import random { Rng }
import ./challenge { DayKey, Habit, Ruling, Stance }
import ./drawn { Kind, challenge_of, last_day, records_for, walkers }
import ./fixtures { march }
import ./sheet { Entry }

// "" stands for everyone. `challenge` has her records and her own verdicts.
data Model { challenge: Challenge, says: Map<(Habit, Text), Stance> = Map() }

fn plain_habit(case: Case) -> Habit? {
  match try case.finding?.explanation {
    :overlap(_) => :two_devices
    :copied_from_device(_) => :typed_copies
    else => none
  }
}

// The standing ruling that the README's words give a queued case, reopened or not.
fn Model.ruling_on(self, case: Case) -> StandingRuling? {
  (steps, usual) = (case.day.counted(), case.usual else 8000)
  if steps >= 35_000 or (steps >= 20_000 and steps * 10 >= usual * 25) { return none }
  for record in case.day.records {
    if record.span is some(span) and record.steps >= 251 * (span.to - span.from) { return none }
  }

  if @challenge.verdicts.any(own => own.is_about(case.id.walker, case.id.date)) { return none }
  habit = try plain_habit(case)
  if @says.get((habit, case.id.walker)) is some(stance) {
    return StandingRuling { habit, walker: case.id.walker, stance }
  }

  StandingRuling { habit, walker: none, stance: try @says.get((habit, "")) }
}

fn Model.apply(edit self, change: Change) {
  match change {
    :give(given) => {
      @says[(given.habit, given.walker else "")] = given.stance
      for case in review_of(@challenge).queue {
        if @ruling_on(case) is some(ruling) and ruling == given {
          @challenge.reopened.retain(id => id != case.id)
        }
      }
    }
    :withdraw(given) => _ = @says.swap_remove((given.habit, given.walker else ""))
    else => changes.apply(edit @challenge, change)
  }

  staying = @challenge.team_of.keys()
  @says.retain((key, _) => key.1 == "" or staying.has(key.1))
}

// Returns the review after her verdicts by hand, and the ruling that each of them followed.
fn Model.by_hand(self) -> (Review, Map<DayKey, StandingRuling>) {
  var decided = copy @challenge, followed = Map<DayKey, StandingRuling>()
  for case in review_of(@challenge).queue {
    if @challenge.reopened.has(case.id) { continue }
    given = @ruling_on(case) else continue
    ruling: Ruling = match (given.stance, case.repair()) {
      (:repair, some(repair)) => :repaired(repair)
      else => :accepted
    }

    decided.decide(case.verdict(ruling))
    followed[case.id] = given
  }

  (review_of(decided), followed)
}

const kinds: List<Kind> =
  Kind.all[..] + [Kind.silent, :overlap, :overlap, :overlap, :typed_copy, :typed_copy]

fn one_of<T: Copy>(items: [T], edit rng: Rng) -> T? {
  if items.is_empty() { none } else { items[rng.below(items.size)] }
}

fn draw_change(challenge: Challenge, now: Review, edit rng: Rng) -> Change? {
  match rng.below(10) {
    0..=2 => {
      case = try one_of(now.queue + now.decided + now.habitual, edit rng)
      walker: Text? = if rng.below(2) == 0 { none } else { case.id.walker }
      stance = Stance.all[rng.below(2)]
      :give(StandingRuling { habit: plain_habit(case) else :two_devices, walker, stance })
    }
    3 => :withdraw(try one_of(challenge.standing_rulings, edit rng))
    4 => {
      case = try one_of(now.queue, edit rng)
      :decide(
        case.verdict(
          try one_of(
            [Ruling.accepted, :asked, :agreed(5000), :repaired(case.repair() else :recount(0))],
            edit rng,
          )
        )
      )
    }
    5..=6 => {
      asked = now.queue.filter(case => case.day.ruling is not none)
      case = try one_of(asked + now.decided + now.habitual, edit rng)
      :reopen(case.id.walker, case.id.date)
    }
    7 => {
      records =
        records_for(try one_of(kinds, edit rng), walkers[rng.below(3)], 1 + rng.below(last_day))
      :add(records.map(record => Entry { record, team: "" }))
    }
    8 => {
      days_off = List.filled_by(rng.below(3), _ => march(1 + rng.below(last_day)))
      :set_details(challenge.name, challenge.period, days_off)
    }
    else => :remove(try one_of(challenge.records, edit rng))
  }
}

fn total_of(review: Review) -> Int { review.teams.sum(team => team.steps) }

test "standing rulings do just what their verdicts would by hand, and what the page promises" (
  seed: u32,
) {
  var rng = random.new(seed)
  var challenge =
    challenge_of(walkers.map(_ => List.filled_by(last_day, _ => kinds[rng.below(kinds.size)])))
  var model = Model { challenge }
  var now = review_of(challenge)
  var followed_before = Map<DayKey, StandingRuling>()
  for _ in 0..14 {
    change = draw_change(challenge, now, edit rng) else continue
    model.apply(change)
    (expected, followed) = model.by_hand()
    if change is :give(given) {
      promised = forecast(given, challenge, now)
      days = followed.keys().filter(id => followed[id] == given)
      expect Set.of(promised.days.map(case => case.id)) == Set.of(days)
      expect promised.taken_over == days.count(id => followed_before.has(id))
      expect promised.change == total_of(expected) - total_of(now)
      expect promised.leaders == race.leaders(expected.teams)
    } else if change is :add(_) {
      promised = settled_by_import(change, challenge, now) else []
      expect Set.of(promised.map(case => case.id))
        == Set.of(followed.keys().filter(id => not followed_before.has(id)))
    }

    changes.apply(edit challenge, change)
    (now, followed_before) = (review_of(challenge), followed)
    expect now.diaries.map(diary => diary.scores) == expected.diaries.map(diary => diary.scores)
    expect now.teams == expected.teams and now.queue == expected.queue
    expect now.decided == expected.decided.filter(case => not followed_before.has(case.id))
    expect challenge.standing_rulings.size == model.says.size
    for given in challenge.standing_rulings {
      expect Set.of(days_under(given, now).map(case => case.id))
        == Set.of(followed_before.keys().filter(id => followed_before[id] == given))
    }

    unruled = review_of(model.challenge)
    expect change_on(now.habitual) == total_of(now) - total_of(unruled)
    expect leaders_without_rulings(now).sorted() == race.leaders(unruled.teams).sorted()
  }
}
