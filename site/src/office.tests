// A small challenge for page tests, whose figures can be worked out by hand.
//
// Red has 78,000 (Ana) and 36,001 (Bo), or 57,001 each. Blue is Cy alone, with 32,600. Green is Di,
// with 15,500.
import json
import test_tabs { BrowserTab, css, open_blank_tab }
import ./rules/challenge { Challenge, Period }
import ./rules/fixtures { march }
import ./rules/merging
import ./rules/sheet

pub const heading = "walker,team,date,source,start,end,steps"

const rows = """
  Ana,Red,2026-03-02,hand,,,5000
  Ana,Red,2026-03-03,hand,,,6000
  Ana,Red,2026-03-04,hand,,,60000
  Ana,Red,2026-03-05,hand,,,7000
  Bo,Red,2026-03-02,phone,,,7000
  Bo,Red,2026-03-05,phone,,,21001
  Bo,Red,2026-03-06,phone,,,8000
  Cy,Blue,2026-03-02,watch,08:00,09:00,6000
  Cy,Blue,2026-03-02,phone,08:30,09:30,6600
  Cy,Blue,2026-03-03,watch,,,11000
  Cy,Blue,2026-03-04,watch,,,12000
  Di,Green,2026-03-02,hand,,,7000
  Di,Green,2026-03-03,hand,,,700
  Di,Green,2026-03-04,hand,,,7800
  """

pub fn open_office(more_rows: Str = "", last_day: Int = 6) -> BrowserTab {
  var office = Challenge {
    name: "Office",
    period: Period { first: march(2), last: march(last_day) },
  }

  _ = merging.merge(edit office, sheet.read_sheet("{heading}\n{rows}\n{more_rows}").entries)
  tab = open_blank_tab()
  tab.store(:local, "challenge", json.encode(office))
  tab.visit("/")
  tab
}

pub fn open_case(tab: BrowserTab, title: Str) { tab.click(css(".ticket strong", text: title)) }

pub fn choice(label: Str) -> Text { css(".choice strong", text: label) }

pub fn averages(tab: BrowserTab) -> List<Text> { tab.texts(css(".average")) }
