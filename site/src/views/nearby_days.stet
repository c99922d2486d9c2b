// The walker's days around a case, with an outline of what the repair would make of them.
import locale
import ../desk
import ../rules/case { Case }
import ../rules/challenge { DayKey }
import ../rules/diary { Diary }
import ../words
import ./scale { Scale }

const days_shown = 14

pub view NearbyDays(case: Case, diary: Diary) {
  here = diary.days.find_where(day => day.date == case.id.date) else return
  first = max(0, min(here - days_shown / 2, diary.days.size - days_shown))
  end = min(first + days_shown, diary.days.size)
  repaired = repaired_scores(case, here)
  axis = Scale {
    high: (diary.scores[first..end] + repaired.values() + [case.usual else 0]).max() else 0,
  }

  <figure class="nearby">
    <figcaption>
      <span class="caption">"The days around it"</span>
      if repaired.size > 0 { <span class="repair-key">"With the repair"</span> }
      if case.usual is some(usual) {
        <span class="usual-key">"Usual day, {usual.with_commas()}"</span>
      }
    </figcaption>
    <div class="plot">
      for at in first..end {
        id = DayKey { walker: diary.walker, date: diary.days[at].date }
        <Column
          id={id}
          score={diary.scores[at]}
          is_off={diary.days[at].is_off}
          repaired={repaired.get(at)}
          axis={axis}
          aria-current={at == here}
        />
      }
      if case.usual is some(usual) { <span class="usual" style.bottom="{axis.at(usual)}%"></span> }
    </div>
  </figure>
}

view Column(id: DayKey, score: Int, is_off: Bool, repaired: Int?, axis: Scale, ...button) {
  after = if repaired is some(steps) { ", or {steps.with_commas()} with the repair" } else { "" }
  label = "{words.short_date(id.date)}: {if is_off { "off" } else { score.with_commas() }}{after}"
  <button
    class="plain day"
    class.off={is_off}
    aria-label={label}
    data-tip={label}
    on.click={desk.show(id)}
    ...
  >
    <span class="bar" style.height="{axis.at(score)}%"></span>
    if repaired is some(steps) {
      <span class="outline" style.height="{axis.at(steps)}%"></span>
    }
    <span class="count" style.bottom="{axis.at(max(score, repaired else 0))}%">
      if is_off { "off" } else { {words.thousands(score)} }
      if repaired is some(steps) { <span class="wide-only">"→{words.thousands(steps)}"</span> }
    </span>
    <span class="date">
      <span class="wide-only">"{locale.date(id.date, :short_weekday)} "</span>{id.date.day}
    </span>
  </button>
}

// The days that an open case's repair would change, by their places in the diary.
fn repaired_scores(case: Case, here: Int) -> Map<Int, Int> {
  var scores = Map<Int, Int>()
  if case.day.is_settled() { return scores }
  match case.repair() else return scores {
    :recount(steps) => scores[here] = steps
    :spread(days) => for at, share in case.day.shares_if(days) {
      if not case.day.reaches_a_day_off(days - 1 - at) { scores[here + 1 - days + at] = share }
    }
  }

  scores
}
