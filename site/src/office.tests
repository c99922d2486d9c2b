// What the page tests share: small challenges whose figures can be worked out by hand, and the
// steps and questions that several of them use.
import csv
import json
import test_tabs { BrowserTab, css, open_blank_tab }
import ./rules/fixtures { march, two_device_week, with_heading }

// Red has 78,000 (Ana) and 36,001 (Bo), or 57,001 each. Blue is Cy alone, with 32,600. Green is Di,
// with 15,500.
const rows = """
  Ana,Red,2026-03-02,hand,,,5000
  Ana,Red,2026-03-03,hand,,,6000
  Ana,Red,2026-03-04,hand,,,60000
  Ana,Red,2026-03-05,hand,,,7000
  Bo,Red,2026-03-02,phone,,,7000
  Bo,Red,2026-03-05,phone,,,21001
  Bo,Red,2026-03-06,phone,,,8000
  Cy,Blue,2026-03-02,watch,08:00,09:00,6000
  Cy,Blue,2026-03-02,phone,08:30,09:30,6600
  Cy,Blue,2026-03-03,watch,,,11000
  Cy,Blue,2026-03-04,watch,,,12000
  Di,Green,2026-03-02,hand,,,7000
  Di,Green,2026-03-03,hand,,,700
  Di,Green,2026-03-04,hand,,,7800
  """

pub fn open_office(more_rows: Str = "", last_day: Int = 6) -> BrowserTab {
  open_challenge("{rows}\n{more_rows}", last_day)
}

// A challenge from March 2 that has just these rows.
pub fn open_challenge(all_rows: Str, last_day: Int) -> BrowserTab {
  tab = open_blank_tab()
  tab.store(:local, "challenge", json.encode(fixtures.from_rows(all_rows, last_day)))
  tab.visit("/")
  tab
}

// Ana has 15,000 on the 4th and 8,000 on each other day, and Bo has 9,000 on every day. So Red
// leads, 47,000 to 45,000.
pub fn open_stormy_week(anas_fourth: Str = "watch,,,15000") -> BrowserTab {
  anas = every_day("Ana,Red", "watch", 8000, 6).replace("04,watch,,,8000", "04,{anas_fourth}")
  open_challenge(anas + every_day("Bo,Blue", "watch", 9000, 6), 6)
}

// Red leads, 50,625 to 45,000, and each of the ten days is queued for its two devices.
pub fn open_two_device_week() -> BrowserTab { open_challenge(two_device_week(), 6) }

// A row with no times for each day from March 2. `walker` has the team too, as in "Ana,Red".
pub fn every_day(walker: Str, source: Str, steps: Int, last_day: Int) -> Text {
  List.filled_by(last_day - 1, at => "{walker},{march(2 + at)},{source},,,{steps}\n").join("")
}

// Opens the import's dialog and fills it in, but adds nothing yet.
pub fn paste_cells(tab: BrowserTab, cells: Str) {
  tab.click("Import records")
  tab.type("Or paste cells", cells)
}

pub fn paste_rows(tab: BrowserTab, new_rows: Str) { paste_cells(tab, with_heading(new_rows)) }

pub fn import_rows(tab: BrowserTab, new_rows: Str) {
  paste_rows(tab, new_rows)
  tab.click("Add them")
}

// Returns the lines of the downloaded results, starting with their headings.
pub fn downloaded_results(tab: BrowserTab) -> List<Text> {
  tab.click("Standings")
  tab.click("Download results")
  csv.rows(tab.downloads()[0].body.utf8_lossy(), ',').map(cells => cells.join(","))
}

pub fn open_case(tab: BrowserTab, title: Str) { tab.click(css(".ticket strong", text: title)) }

pub fn choice(label: Str) -> Text { css(".choice strong", text: label) }

pub fn averages(tab: BrowserTab) -> List<Text> { tab.texts(css(".average")) }

// `day` is as its ticket has it, as in "Ana · Mon, Mar 2".
pub fn open_day(tab: BrowserTab, day: Str) { tab.click(css(".ticket small", text: day)) }

// Fills in a standing ruling from the case that's open, and returns what the page says of it.
pub fn draft_ruling(tab: BrowserTab, whom: Str, stance: Str) -> List<Text> {
  tab.click("Rule on this habit")
  tab.click(whom)
  tab.click(stance)
  tab.texts(css(".forecast li"))
}

pub fn give_ruling(tab: BrowserTab, whom: Str, stance: Str) {
  _ = draft_ruling(tab, whom, stance)
  tab.click("Give the ruling")
}

// The days that wait for a verdict, as their tickets have them, in alphabetical order.
pub fn queued(tab: BrowserTab) -> List<Text> {
  tab.texts(css(".queue section:not(.settled) .ticket small")).sorted()
}

// Marks or unmarks these days of March in Settings, and saves.
pub fn toggle_days_off(tab: BrowserTab, days: [Int]) {
  tab.click("Settings")
  for day in days { tab.click(day_box(day)) }
  tab.click("Save")
}

pub fn day_box(day: Int) -> Text { css(".calendar [aria-label$='Mar {day}']") }

pub fn race(tab: BrowserTab) -> List<Text> { tab.texts(css(".teams .team, .average")) }
