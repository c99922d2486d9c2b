import test_tabs { BrowserTab, css, open_tab, role }
import ../office {
  averages, every_day, give_ruling, import_rows, open_case, open_challenge, open_office,
  open_stormy_week, paste_cells, paste_rows, queued, race, toggle_days_off,
}
import ../rules/fixtures { anas_overlap, two_device_week, with_heading }

with test_tabs

fn previewed(tab: BrowserTab) -> List<Text> { tab.texts(css(".preview li")) }

test "the preview accounts for every row, and a second import adds nothing" {
  rows = """
    Ana,Red,2026-03-02,hand,,,5000
    Di,Green,2026-03-06,hand,,,8000
    Di,Green,2026-03-07,hand,,,8000
    Di,Green,2026-03-05,hand,,,lots
    """

  tab = open_office()
  paste_rows(tab, rows)
  expect previewed(tab) == [
    "2 new records.",
    "1 already here, and not added again.",
    "1 outside the challenge's dates, kept but not counted.",
    "Left out. Line 5: “lots” isn't a count from 0 to 9,999,999.",
  ]

  tab.click("Add them")
  expect averages(tab) == ["57,001", "32,600", "23,500"]
  paste_rows(tab, rows)
  expect tab.is_disabled("Add them")
}

test "a dropped file replaces the sample, in one step that can be undone" {
  tab = open_tab("/")
  tab.add_file("ours.csv", "text/csv", with_heading("Zoë,Owls,2027-01-04,phone,,,9000").bytes)
  tab.add_file("ours.xlsx", "application/zip", [0x50, 0x4b, 0xff])
  tab.click("Import records")
  tab.drop_files(css(".drop-zone"), ["ours.xlsx"])
  expect tab.has_text(role(:alert), "Save it as CSV") and tab.is_disabled("Add them")
  tab.drop_files(css(".drop-zone"), ["ours.csv"])
  tab.click("Add them")
  expect averages(tab) == ["9,000"]
  tab.click("Undo")
  expect tab.texts(css("h1")) == ["Sole Mates lead, for now"]
}

test "the sample and its verdicts are kept if she says not to replace it" {
  tab = open_tab("/")
  tab.press("r")
  paste_rows(tab, "Zoë,Owls,2026-03-04,phone,,,9000")
  tab.click("Replace the sample challenge")
  tab.click("Add them")
  expect averages(tab).size == 5 and averages(tab)[4] == "9,000"
  expect tab.texts(css(".settled .change")) == ["−54,000"]
}

test "replacing the sample keeps the records and verdicts that she added to it" {
  tab = open_tab("/")
  paste_rows(tab, "Zoë,Owls,2026-03-04,hand,,,70000")
  tab.click("Replace the sample challenge")
  tab.click("Add them")
  tab.click(css(".ticket small", text: "Zoë · Wed, Mar 4"))
  tab.press("r")
  tab.reload()
  paste_rows(tab, "Yan,Larks,2026-03-05,phone,,,6000")
  expect tab.is_visible("This keeps the 1 record that you added.")
  tab.click("Add them")
  expect tab.texts(css(".teams .team")) == ["Owls", "Larks"]
  expect averages(tab) == ["7,000", "6,000"]
}

test "a file that she added to the sample can replace it afterward" {
  tab = open_tab("/")
  for keeps_sample in [true, false] {
    paste_rows(tab, "Zoë,Owls,2026-03-04,phone,,,9000")
    if keeps_sample { tab.click("Replace the sample challenge") }
    tab.click("Add them")
  }

  expect averages(tab) == ["9,000"] and not tab.is_visible("This is a made-up office.")
}

test "replacing the sample keeps the name and dates that she set" {
  tab = open_tab("/")
  tab.click("Settings")
  tab.type("Name", "Winter walk")
  tab.type("First day", "2027-01-04")
  tab.type("Last day", "2027-01-31")
  tab.click("Save")
  import_rows(tab, "Zoë,Owls,2027-01-05,phone,,,9000")
  expect tab.texts(css(".eyebrow")) == ["Winter walk · Jan 4, 2027 to Jan 31, 2027"]
  expect averages(tab) == ["9,000"]
}

test "records that aren't counted don't change who leads" {
  tab = open_office()
  paste_rows(tab, """
    Yan,Red,2025-03-04,phone,,,9000
    Zed,Red,2025-03-04,phone,,,9000
    """)
  expect tab.is_visible("2 outside the challenge's dates, kept but not counted.")
  tab.click("Add them")
  expect averages(tab) == ["57,001", "32,600", "15,500"]
}

test "the preview says when one name is on two teams" {
  tab = open_office()
  paste_rows(tab, "Sam,Red,2026-03-04,phone,,,9000\nsam,Blue,2026-03-04,phone,,,8000")
  expect previewed(tab) == [
    "2 new records.",
    "Sam has rows for Red and Blue, and they'll all count for Blue. If that's more than one person, "
      + "give them different names.",
  ]
}

test "the preview says when a walker moves to another team" {
  tab = open_office()
  paste_rows(tab, "Ana,Blue,2026-03-06,phone,,,9000")
  expect previewed(tab) == ["1 new record.", "Ana moves from Red to Blue."]
}

test "the preview names every team that a walker's steps won't count for" {
  set_time_limit(120s)

  // Ana is on Red already, and Sam is new.
  walker = each("Ana", "Sam")
  teams: [Str; 4] = ["", "Red", "RED", "Blue"]
  tab = open_office()
  tab.click("Import records")
  for drawn in 0..64 {
    named = [drawn % 4, drawn / 4 % 4, drawn / 16].map(at => teams[at])
    rows = named.map(team => "{walker},{team},2026-03-06,phone,,,9000")
    tab.type("Or paste cells", with_heading(rows.join("\n")))
    history = (if walker == "Ana" { ["Red"] + named } else { named })
      .filter(team => not team.is_empty())
      .map(team => team.replace("RED", "Red"))
    said = previewed(tab).filter(line => line.starts_with(walker)).join(" ")
    expect said.is_empty() == (Set.of(history).size == 1)
    expect said.contains("No team") == history.is_empty()
    expect said.is_empty() or history.all(team => said.contains(team))
  }
}

test "the preview names a new walker who has no team, and not one who keeps theirs" {
  tab = open_challenge("", 6)
  paste_rows(tab, "Ana,Red,2026-03-02,phone,,,7000\nCy,,2026-03-02,phone,,,9000")
  expect previewed(tab)
    == ["2 new records.", "Cy would be on “No team”, which races like any other team."]
  tab.click("Add them")
  paste_rows(tab, "Ana,,2026-03-03,phone,,,1000")
  expect previewed(tab) == ["1 new record."]
  tab.click("Add them")
  expect tab.texts(css(".teams .team")) == ["No team", "Red"]
    and averages(tab) == ["9,000", "8,000"]
}

test "the preview says what the standing rulings would do to the new days" {
  tab = open_challenge(two_device_week(), 7)
  give_ruling(tab, "Everyone", "Go by the watch")
  paste_rows(tab, """
    {anas_overlap(7)}
    Bo,Blue,2026-03-07,watch,,,40000
    Bo,Blue,2026-03-07,phone,,,39000
    Cy,Blue,2026-03-07,watch,,,6000
    Cy,Blue,2026-03-07,phone,,,5000
    """)
  expect previewed(tab) == [
    "7 new records.",
    "The standing rulings would settle 2 more days, and take off 2,625 steps there.",
  ]

  tab.click("Add them")
  expect queued(tab) == ["Bo · Sat, Mar 7"]
  paste_rows(tab, "Ana,Red,2026-03-02,phone,18:00,18:20,2000")
  expect previewed(tab)[1] == "The standing rulings would settle no more days."
  tab.click("Add them")
  expect queued(tab) == ["Bo · Sat, Mar 7"]
  expect tab.texts(css(".fold")) == ["12 days, −15,750 steps"]
  tab.click("Standings")
  for day in [
    "Ana, Sat, Mar 7: 7,500",
    "Cy, Sat, Mar 7: 6,000",
    "Bo, Sat, Mar 7: 40,000",
    "Ana, Mon, Mar 2: 9,500",
  ] {
    expect tab.is_visible(day)
  }
}

test "a ruling for everyone that was tried on the sample doesn't reach real people" {
  tab = open_tab("/")
  open_case(tab, "One walk recorded twice")
  give_ruling(tab, "Everyone", "Go by the watch")
  paste_rows(tab, two_device_week())
  expect previewed(tab) == ["25 new records."]
  expect tab.is_visible("What you ruled for everyone goes with the sample.")

  // If she keeps the sample, the ruling stays, and she's told what it would do.
  tab.click("Replace the sample challenge")
  expect tab.has_text(css(".preview"), "would settle 10 more days, and take off 13,125 steps")
  tab.click("Replace the sample challenge")
  tab.click("Add them")
  expect tab.count(css(".rulings")) == 0 and queued(tab).size == 10
  expect averages(tab) == ["50,625", "45,000"]
}

test "someone whose only record is on a day off joins their team once it's unmarked" {
  tab = open_stormy_week()
  toggle_days_off(tab, [4])
  paste_rows(tab, "Cy,Blue,2026-03-04,watch,,,3000")
  expect previewed(tab)
    == ["1 new record.", "1 new record falls on a day off, kept but not counted."]
  tab.click("Add them")
  expect race(tab) == ["Blue", "36,000", "Red", "32,000"]
  toggle_days_off(tab, [4])
  expect race(tab) == ["Red", "47,000", "Blue", "24,000"]
}

test "the preview counts no record on a day off that goes with the sample" {
  tab = open_tab("/")
  toggle_days_off(tab, [4, 5])
  paste_rows(tab, two_device_week())
  expect previewed(tab) == ["25 new records."]
  expect tab.is_visible("The days off go with the sample's dates.")
  tab.click("Replace the sample challenge")
  expect previewed(tab)
    == ["25 new records.", "10 new records fall on a day off, kept but not counted."]
  expect not tab.is_visible("The days off go with the sample's dates.")
  tab.click("Replace the sample challenge")
  tab.click("Add them")
  expect tab.count(css(".days-off")) == 0 and averages(tab) == ["50,625", "45,000"]
}

// Ana types 9,000 a day with these notes, and Bo's watch has 8,000.
fn noted_cells(notes: [Str; 3], separator: Str) -> Text {
  anas = List.filled_by(3, at => "Ana|Red|2026-03-0{2 + at}|hand|9000|{notes[at]}")
  bos = List.filled_by(3, at => "Bo|Blue|2026-03-0{2 + at}|watch|8000|")
  "walker|team|date|source|steps|note\n{(anas + bos).join("\n")}".replace("|", separator)
}

test "ditto marks and quotes within a note are plain text" {
  notes: [Str; 3] =
    each(["Pedometer", `"`, `"`], ["Pedometer", `"`, ""], [`the "long" way`, "", ""])
  tab = open_challenge("", 4)
  paste_cells(tab, noted_cells(notes, each("\t", ",")))
  expect previewed(tab) == ["6 new records."]
  tab.click("Add them")
  expect race(tab) == ["Red", "27,000", "Blue", "24,000"]
  tab.click("Records")
  expect tab.texts(css("td.wrap")).filter(note => note.has('"')).join(" ")
    == notes.filter(note => note.has('"')).join(" ")
}

test "the preview names the lines of a row that runs over several" {
  tab = open_challenge("", 4)
  paste_cells(tab, noted_cells(["\"Pedometer,\nand a walk\"", "", ""], each("\t", ",")))
  expect previewed(tab) == ["6 new records.", "Lines 2 to 3 were read as one row."]
}

test "a quote that stops the whole import says so" {
  tab = open_challenge("", 4)
  paste_cells(tab, noted_cells(["", `"Long" way`, ""], ","))
  expect previewed(tab) == [
    "0 new records.",
    "Left out. Line 3: there's text after a cell's closing quote. Until that's mended, every row is "
      + "left out.",
  ]
}

test "the preview warns that a corrected row will count beside the old one" {
  rows = every_day("Ana,Red", "hand", 8000, 6) + every_day("Bo,Blue", "watch", 9000, 6)
  tab = open_challenge(rows, 6)
  paste_rows(tab, "{rows}Ana,Red,2026-03-06,hand,,,8100")
  expect previewed(tab) == ["1 new record.", "10 already here, and not added again."]
  tab.click("Cancel")
  paste_rows(tab, rows.replace("06,hand,,,8000", "06,hand,,,8100"))
  expect previewed(tab) == [
    "1 new record.",
    "9 already here, and not added again.",
    "Ana's typed 8,100 on Fri, Mar 6 may be a correction of the saved 8,000, which this file lacks. "
      + "Both will count unless you remove the old one under Records.",
  ]

  tab.click("Add them")
  expect race(tab) == ["Red", "48,100", "Blue", "45,000"]
  tab.click("Records")
  tab.click("Remove Ana's 8,000 steps on 2026-03-06")
  expect race(tab) == ["Blue", "45,000", "Red", "40,100"]
}

test "the warning of a corrected row gives its times, and every count that it has" {
  walk = "Ana,Red,2026-03-02,hand,08:00,09:00"
  tab = open_challenge("{walk},4000\n{walk},500", 6)
  paste_rows(tab, "{walk},4100\nAna,Red,2026-03-02,hand,,,700")
  expect previewed(tab) == [
    "2 new records.",
    "Ana's typed 4,100 on Mon, Mar 2 from 08:00 to 09:00 may be a correction of the saved 4,000 and "
      + "500, which this file lacks. All of them will count unless you remove the old ones under "
      + "Records.",
  ]
}

test "the preview names twenty rows that it leaves out, and counts the rest" {
  rows = "Ana,Red,2026-03-02,hand,,,lots\n".repeat(23) + "Bo,Blue,2026-03-02,watch,,,9000"
  tab = open_tab("/")
  tab.add_file("ours.csv", "text/csv", with_heading(rows).bytes)
  tab.click("Import records")
  tab.drop_files(css(".drop-zone"), ["ours.csv"])
  named =
    List.filled_by(20, at => "Left out. Line {at + 2}: “lots” isn't a count from 0 to 9,999,999.")
  expect previewed(tab) == ["1 new record."] + named + ["3 more left out."]
}
