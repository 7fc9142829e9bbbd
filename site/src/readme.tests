// Follows the example in README.md, so that what it shows stays true.
import test_tabs { css, open_tab }
import ./helpers { share_among }

with test_tabs

const readme: Str = embed "../../README.md"

test "the README's example gives the sheets that it shows" {
  set_time_limit(120s)
  [_, addresses, _, junctions, _, exclusions, _, sheets, _] =
    readme.split_text("```").list() else panic("it has three lists and the sheets")

  tab = open_tab("/")
  tab.click("Use my own lists")
  tab.type("Addresses", addresses.trim())
  tab.type("Junctions", junctions.trim())
  tab.type("Do not leaflet", exclusions.trim())
  expect tab.count(css(".problems li")) == 0

  share_among(tab, 2)
  tab.type("Volunteer for packet 1", "Ann")
  tab.type("Volunteer for packet 2", "Bob")
  tab.click("Sheets")
  expect tab.texts(css(".paper h3, .load b, .paper li")).join(" ")
    == sheets.words().list().join(" ")
}
