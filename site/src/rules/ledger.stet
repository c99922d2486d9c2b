// Accounts for every step between what a walker sent in and what they score.
import csv
import fields
import time { Date }
import ./counting
import ./diary { Diary }

pub data Line { walker: Text, team: Text, sent_in: Int, overlaps: Int, verdicts: Int, score: Int }
pub Line is fields.Fields

pub fn line_of(diary: Diary) -> Line {
  claim result.sent_in + result.overlaps + result.verdicts == result.score == diary.score()

  sent_in = diary.days.sum(day => if day.is_off { 0 } else { counting.sent_in_steps(day.records) })
  counted = diary.days.sum(day => Int(day.counted()))
  score = diary.score()
  Line {
    walker: diary.walker,
    team: diary.team,
    sent_in,
    overlaps: counted - sent_in,
    verdicts: score - counted,
    score,
  }
}

// A row for each walker, with their line of the ledger and then each day's score, or "off".
pub fn results_csv(diaries: [Diary], dates: [Date]) -> Text {
  var writer = csv.Writer.for_people(',')
  headings: List<Text> = ["walker", "team", "sent in", "overlaps", "verdicts", "score"]
  writer.write_row(headings + dates.map(date => "{date}"))
  for diary in diaries.sorted_by(diary => -diary.score()) {
    line = line_of(diary)
    writer.write_cell(line.walker)
    writer.write_cell(line.team)
    for steps in [line.sent_in, line.overlaps, line.verdicts, line.score] {
      writer.write_cell("{steps}")
    }

    for at, day in diary.days {
      writer.write_cell(if day.is_off { "off" } else { "{diary.scores[at]}" })
    }

    writer.end_row()
  }

  // Excel needs the byte-order mark to read accents.
  "\u{feff}{writer.take_text()}"
}
