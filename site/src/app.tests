import test_tabs { css, open_tab }

with test_tabs

test "a first visit opens on the sample" {
  tab = open_tab("/")
  expect tab.texts(css("h1")) == ["Sole Mates lead, for now"]
}
