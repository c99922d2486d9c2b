// Gives real verdicts on drawn challenges. The proofs stop at one review, and these compare it with
// the next. They also run as JavaScript.
import random
import ./challenge { Ruling }
import ./changes
import ./diary { diary_of }
import ./drawn { Kind, challenge_of, kinds_from, last_day, walkers }
import ./findings
import ./fixtures { march, total }
import ./record { Record }

fn decided(take challenge: Challenge, case: Case, ruling: Ruling) -> Challenge {
  challenge.decide(case.verdict(ruling))
  challenge
}

fn rulings_for(case: Case) -> List<Ruling> {
  var rulings: List<Ruling> = [:accepted, :asked, :agreed(5000)]
  if case.repair() is some(repair) { rulings.append(List.filled(3, :repaired(repair))) }
  rulings
}

// One walker's scores by the README's words. A spread is dealt out a step at a time, from its last
// day backward.
fn plain_scores(kinds: [Kind], rulings: [Ruling?]) -> List<Int> {
  var scores = kinds.map(kind => kind.counts)
  for at, ruling in rulings {
    match ruling {
      some(:repaired(:recount(steps))) | some(:agreed(steps)) => scores[at] = steps
      some(:repaired(:spread(days))) => {
        scores[at] = 0
        for back in 0..days {
          scores[at - back] += (kinds[at].counts - back).ceil_div(days)
        }
      }
      else => {}
    }
  }

  scores
}

fn repairs(cases: [Case]) -> List<(Text, Int, Int)> {
  cases.map(case => (case.id.walker, Int(case.id.date.day), case.change())).sorted()
}

test "each verdict does what was promised, and leaves the other cases as they were" (seed: u32) {
  kinds = kinds_from(seed)
  var challenge = challenge_of(kinds), rng = random.new(seed)
  var given: List<List<Ruling?>> = List.filled(3, List.filled(last_day, none))
  var before = review_of(challenge)
  taking_part = [0, 1, 2].filter(who => kinds[who].any(kind => kind != :silent))
  (reds, blues) = (taking_part.count(who => who < 2), taking_part.count(who => who == 2))
  for _ in 0..6 {
    if before.queue.is_empty() { break }
    case = copy before.queue[rng.below(before.queue.size)]
    rulings = rulings_for(case)
    ruling = rulings[rng.below(rulings.size)]
    challenge = decided(challenge, case, ruling)
    given[walkers.find(case.id.walker) else panic("it's a walker's")][case.id.date.day - 1] = ruling
    after = review_of(challenge)

    scores = List.filled_by(3, who => plain_scores(kinds[who], given[who]))
    (red, blue) = (scores[0].sum() + scores[1].sum(), scores[2].sum())
    expect after.diaries.map(diary => diary.scores) == taking_part.map(who => scores[who])
    teams: List<(Text, Int, Int)> = [("Blue", blues, blue), ("Red", reds, red)]
    expect after.teams.map(team => (team.name, team.walkers, team.steps)).sorted()
      == teams.filter(team => team.1 > 0)
    expect race.leaders(after.teams).sorted() == before.leaders_if(case, ruling).sorted()
    expect race.leaders(after.teams).has("Red") == (reds > 0 and red * blues >= blue * reds)

    gained = after.teams.sum(team => team.steps) - before.teams.sum(team => team.steps)
    if ruling is :repaired(_) { expect gained == case.change() }
    expect repairs(after.queue)
      == repairs(before.queue.filter(other => other.id != case.id or ruling is :asked))
    expect repairs(after.decided)
      == repairs(before.decided + if ruling is :asked { [] } else { [case] })
    before = after
  }
}

// By the README's words, a spread from a day that counts lapses if it reaches a day off. Any other
// is worked out as if no day were off, and then nobody scores on one.
fn plain_scores_besides(days_off: [Int], kinds: [Kind], take rulings: List<Ruling?>) -> List<Int> {
  for day in 1..=last_day {
    if not days_off.has(day) and days_off.any(off => day - reach(rulings[day - 1]) < off < day) {
      rulings[day - 1] = none
    }
  }

  var scores = plain_scores(kinds, rulings)
  for off in days_off { scores[off - 1] = 0 }
  scores
}

fn reach(ruling: Ruling?) -> Int {
  if ruling is some(:repaired(:spread(days))) { days } else { 1 }
}

// The days off that would be explained as late uploads if they counted, and that stand for a day
// that does.
fn late_days_off(challenge: Challenge, walker: Str, days_off: [Int]) -> List<Int> {
  usual = findings.usual_steps(diary_of(challenge, walker, "").days) else 8000
  unmarked = diary_of(Challenge { ..challenge, days_off: [] }, walker, "").days
  [1, 2, 3, 4, 5].filter(day => {
    days_off.has(day)
      and findings.examine(unmarked[day - 1], usual)?.explanation is some(:late_upload(days))
      and List.filled_by(days, back => day - back).any(earlier => not days_off.has(earlier))
  })
}

fn set_days_off(edit challenge: Challenge, days: [Int]) {
  changes.apply(edit challenge, :set_details("Test", copy challenge.period, days.map(march)))
}

test "as days are called off between verdicts, each score is the plain one, and nothing is lost" (
  seed: u32,
) {
  kinds = kinds_from(seed)
  var challenge = challenge_of(kinds), rng = random.new(seed)
  var given: List<List<Ruling?>> = List.filled(3, List.filled(last_day, none))
  var days_off = List<Int>()
  for _ in 0..4 {
    for case in review_of(challenge).queue {
      rulings = rulings_for(case)
      ruling = rulings[rng.below(rulings.size)]
      challenge = decided(challenge, case, ruling)
      given[walkers.find(case.id.walker) else panic("it's a walker's")][case.id.date.day - 1] =
        ruling
    }

    // Every repair that was offered had room.
    expect review_of(challenge).queue.all(case => case.day.ruling is some(:asked))

    (before, off_before) = (copy challenge, copy days_off)
    days_off = List.filled_by(rng.below(4), _ => 1 + rng.below(last_day))
    set_days_off(edit challenge, days_off)
    review = review_of(challenge)
    counting = [1, 2, 3, 4, 5].filter(day => not days_off.has(day))
    scores = List.filled_by(3, who => plain_scores_besides(days_off, kinds[who], given[who]))
    late = walkers.map(walker => late_days_off(challenge, walker, days_off))
    taking_part = [0, 1, 2].filter(who => {
      counting.any(day => kinds[who][day - 1] != :silent)
        or scores[who].sum() > 0
        or not late[who].is_empty()
    })

    expect review.diaries.map(diary => diary.scores) == taking_part.map(who => scores[who])
    expect review.teams.sum(team => team.walkers) == taking_part.size
    for who, walker in walkers {
      for off in days_off {
        (id, ruling) = (DayKey { walker, date: march(off) }, given[who][off - 1])
        is_waiting = ruling is none | some(:asked)
        gives_a_share = counting.any(day => off - reach(ruling) < day < off)
        expect review.queue.any(case => case.id == id) == (late[who].has(off) and is_waiting)
        expect review.decided.any(case => case.id == id)
          == (gives_a_share or (late[who].has(off) and not is_waiting))
      }
    }

    // A day off is weighed at nothing, and at what its spread would really give.
    for case in review.queue.filter(open => open.day.is_off) {
      spread = decided(challenge, case, :repaired(case.repair() else panic("it has no spread")))
      gained =
        review_of(spread).teams.sum(team => team.steps) - review.teams.sum(team => team.steps)
      expect gained > 0 and case.swing() == race.Swing { repaired: gained }
    }

    var unmarked = copy challenge
    set_days_off(edit unmarked, off_before)
    expect unmarked == before
  }
}

// The verdicts that give a case each of its figures, by the README's words: its claim, its repair
// and its ordinary day. One that it lacks is its claim again.
fn figures_of(case: Case) -> List<Ruling> {
  (steps, usual) = (case.day.counted(), case.usual else 8000)
  is_high = steps >= 35_000 or (steps >= 20_000 and steps * 10 >= usual * 25)
  [
    :accepted,
    if case.repair() is some(repair) { :repaired(repair) } else { :accepted },
    if is_high {
      :agreed(if usual >= 35_000 { 8000 } else { usual })
    } else {
      :accepted
    },
  ]
}

// The digits of `taken`, in base three, say which figure each of the cases takes.
fn teams_with(take challenge: Challenge, cases: [Case], taken: Int) -> List<Team> {
  for at, case in cases {
    challenge = decided(challenge, case, figures_of(case)[taken / 3.pow(at) % 3])
  }

  review_of(challenge).teams
}

test "with every kind of odd day, the stakes agree with trying every set of verdicts" (seed: u32) {
  var challenge = challenge_of(kinds_from(seed))
  var cases = review_of(challenge).queue, rng = random.new(seed)
  rng.shuffle(edit cases)
  for case in cases[min(3, cases.size)..] { challenge = decided(challenge, case, :accepted) }
  now = review_of(challenge)
  endings = List.filled_by(3.pow(now.queue.size), taken => teams_with(challenge, now.queue, taken))
  outcomes = endings.map(teams => race.leaders(teams).sorted())
  for at, case in now.queue {
    place = 3.pow(at)
    expect (case.stakes == :decisive)
      == (outcomes[0] != outcomes[place] or outcomes[0] != outcomes[2 * place])
    for taken, leaders in outcomes {
      as_claimed = taken - taken / place % 3 * place
      if case.stakes == :harmless { expect leaders == outcomes[as_claimed] }
    }
  }

  for at, team in now.teams {
    totals = endings
      .flat_map(teams => teams.filter(ended => ended.name == team.name))
      .map(ended => ended.steps)
    expect totals.min() == team.fewest_steps() and totals.max() == team.most_steps()
    expect (race.chance(now.teams, at) == :out) == outcomes.all(won => not won.has(team.name))
    expect (race.chance(now.teams, at) == :sure) == outcomes.all(won => won == [team.name])
  }
}

// JavaScript's own numbers stop being exact at 2^53, and standings are kept in millionths.
test "a lead of one step holds among the largest counts" {
  var challenge = challenge_of(List.filled(3, []))
  for walker in walkers {
    entry = Record { ..total(:hand, 9_999_999), walker }
    challenge.records.append(List.filled(2000, entry))
  }

  expect race.leaders(review_of(challenge).teams).sorted() == ["Blue", "Red"]
  challenge.records.push(total(:phone, 1))
  expect race.leaders(review_of(challenge).teams) == ["Red"]
}
