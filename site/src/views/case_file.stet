// One day in full: what was sent in, what probably happened, and what can be done about it.
import avatar
import ../desk
import ../rules/case { Case }
import ../rules/counting
import ../story
import ../words
import ./nearby_days { NearbyDays }
import ./timeline { Timeline }
import ./verdicts { Verdicts }

// The button that opened a case may be a long way down the page.
pub fn focus_case() { Window.focus("case-title") }

pub view CaseFile(case: Case) {
  records = if case.can_be_decided() { case.day.records[..] } else { [] }

  <article class="sheet">
    <header>
      <avatar.Avatar name={case.id.walker}/>
      <div class="who">
        <strong>{case.id.walker}</strong>
        <small>"{case.team} · {words.short_date(case.id.date)}"</small>
      </div>
      <dl class="figures">
        <div>
          <dt class="caption">"Sent in"</dt>
          <dd>{counting.sent_in_steps(records).with_commas()}</dd>
        </div>
        <div><dt class="caption">"Counts now"</dt><dd>{case.score.with_commas()}</dd></div>
      </dl>
    </header>
    if case.day.lapsed_for_a_day_off {
      <p class="alert warning">
        "A day that you spread this over is now off, so your verdict no longer applies."
      </p>
    } else if case.day.has_lapsed and case.can_be_decided() {
      <p class="alert warning">
        "The records have changed since your verdict, so it no longer applies."
      </p>
    }
    <div class="account">
      if case.finding is not none { <p class="caption">"Likely explanation"</p> }
      <h2 id="case-title" tabindex="-1">{story.title(case)}</h2>
      <p class="explanation">{story.explanation(case)}</p>
      for caveat in story.caveats(case) { <p class="caveat">{caveat}</p> }
      if story.ordinary_day_upset(case, desk.current) is some(upset) {
        <p class="upset">{upset}</p>
      }
      for note in Set.of(records.map(record => record.note)) {
        if not note.is_empty() { <p class="note">"Their note: “{note}”"</p> }
      }
    </div>
    if case.can_be_decided() { <Timeline records={records}/> }
    if desk.current.diary(case.id.walker) is some(diary) { <NearbyDays case={case} diary={diary}/> }
    if case.can_be_decided() { <Verdicts case={case}/> }
  </article>
}
