import random
import test_tabs { BrowserTab, css, role }
import ../helpers { open_campaign, open_town, retype }
import ../rules/campaign { Campaign }

with test_tabs

const houses = "12 Oak St\n14 Oak St\n16 Oak St"

fn expect_held_by(tab: BrowserTab, lines: [Text]) {
  tab.click("Sheets")
  expect tab.count(css(".paper")) == 0
  expect tab.is_disabled("Print") and tab.is_disabled("Download all as CSV")
  expect tab.texts(css(".held-back li b")) == lines
}

fn expect_sheets(tab: BrowserTab, headings_and_doors: [Text]) {
  tab.click("Sheets")
  expect tab.texts(css(".paper h3, .door")) == headings_and_doors
  expect not tab.is_disabled("Print") and not tab.is_disabled("Download all as CSV")
  expect tab.count(css(".held-back")) == 0
}

test "an exclusion that isn't understood holds the sheets back until it's mended" {
  set_time_limit(120s)
  line = each(
    "12 Oak St, and 14 Oak St",
    "12 Oak St and 14 Oak St",
    "12 and 14 Oak St",
    "12-14 Oak St",
    "Mrs Lee at 12 Oak St",
  )
  tab = open_town(houses, "0 Oak St", line)
  expect_held_by(tab, ["Do not leaflet, line 1: {line}"])
  retype(tab, "Do not leaflet", "12 Oak St\n14 Oak St")
  expect_sheets(tab, ["Packet 1", "16"])
}

test "a remark, or the repeat of an unreadable address, holds nothing back" {
  set_time_limit(120s)
  addresses = "12-14 Oak St\n16 Oak St\n18 Oak St"
  tab = open_town(addresses, "0 Oak St", "12-14 Oak St\n18 Oak St, 2 dogs")
  expect_sheets(tab, ["Packet 1", "16"])
}

test "a barrier that isn't understood holds the sheets back until it's mended" {
  set_time_limit(120s)
  streets = "0 Oak St, 100 Oak St\n0 Oak St | 100 Oak St (railway)"
  tab = open_town("12 Oak St\n112 Oak St", streets, names: ["", ""])
  expect_held_by(tab, ["Junctions, line 2: 0 Oak St | 100 Oak St (railway)"])
  retype(tab, "Junctions", "0 Oak St, 100 Oak St\nRailway: 0 Oak St | 100 Oak St")
  expect_sheets(tab, ["Packet 1", "12", "Packet 2", "112"])
  tab.click("Check the lists")
  expect tab.texts(css(".problems li")) is [warning]
    and warning.starts_with("Line 1: 0 Oak St, 100 Oak St Closed")
}

test "each line that holds the sheets back is shown with how to mend it, and no other line is" {
  set_time_limit(120s)
  streets =
    "# North | south\n0 Oak St\n50-60 Oak St | 0 Elm Ave\nOak & Elm\nOak | Elm\n0 Oak St | 0 Oka St"
  exclusions = "9 Oka St\n\nThe Mill\n12, 14 Oak St\n16 Oak St Apt 3 dog\n16-18 Oak St"
  tab = open_town(houses, streets, exclusions)
  expect_held_by(tab, [
    "Junctions, line 3: 50-60 Oak St | 0 Elm Ave",
    "Junctions, line 5: Oak | Elm",
    "Do not leaflet, line 3: The Mill",
    "Do not leaflet, line 4: 12, 14 Oak St",
    "Do not leaflet, line 6: 16-18 Oak St",
  ])
  example = "as in 12 Oak St (Mrs Lee, dog)."
  expect tab.texts(css(".held-back li span")) == [
    "Its numbers overlap 0–99 Oak St. Give a block the same numbers on every line.",
    "Write each block as 300 Oak St or 1-48 Oak St, with commas between. "
      + "Put any remark first, as in Railway: 200 Oak St | 300 Oak St.",
    "Needs a house number and then a street. Write one address to a line, {example}",
    "Put each address on a line of its own, with any remark in brackets, {example}",
    "The house number could mean more than one thing. Write one address to a line, {example}",
  ]
}

test "the browser's own Print gives no stage and locks nothing, though the stages still work" {
  set_time_limit(120s)
  tab = open_town("{houses}\n9 Ferry Rd", "0 Oak St", "12-14 Oak St")
  refusal = "There's nothing to print until the lines named under Sheets are mended."
  for stage in ["Sheets", "Lists", "Doors", "Effort", "Territories"] {
    tab.click(role(:tab, stage))
    expect tab.is_visible(role(:tabpanel)) and not tab.is_visible(refusal)
    tab.set_printing(true)
    expect tab.screen().lines() == ["at /", refusal]
    tab.set_printing(false)
  }

  expect tab.texts(css(".totals dd"))[..3] == ["3", "1", "0"] and tab.is_visible("Lock")
}

test "a lock is kept while the sheets are held back" {
  set_time_limit(120s)
  tab = open_town("12 Oak St\n112 Oak St", "0 Oak St, 100 Oak St", names: ["", ""])
  tab.click("Sheets")
  tab.click("Download all as CSV")
  saved = tab.stored(:local, "campaign")
  retype(tab, "Junctions", "0 Oak St, 0 Elm Ave\n0 Oak St | Oak")
  expect_held_by(tab, ["Junctions, line 2: 0 Oak St | Oak"])
  tab.set_printing(true)
  tab.set_printing(false)
  retype(tab, "Junctions", "0 Oak St, 100 Oak St")
  expect_sheets(tab, ["Packet 1", "12", "Packet 2", "112"])
  expect tab.stored(:local, "campaign") == saved
}

// The ways to write down the households at numbers FIRST and LAST of a street.
const requests: List<Text> = [
  "FIRST STREET, LAST STREET", "FIRST STREET and LAST STREET", "FIRST STREET & LAST",
  "FIRST STREET (also LAST STREET)", "FIRST STREET or LAST STREET", "FIRST, LAST STREET",
  "FIRST and LAST STREET", "FIRST-LAST STREET", "FIRST STREET Apt 3, and LAST STREET",
  "Mrs Lee at FIRST STREET\nLAST STREET", "FIRST STREET dog\nLAST STREET, 2 dogs",
]

test "a household that's named under Do not leaflet is on no sheet and no spreadsheet" (seed: u32) {
  set_time_limit(120s)
  var rng = random.new(seed)
  street = ["Oak St", "Broadway"][rng.below(2)]
  numbers: List<Text> = ["2", "12", "14", "14A"]
  asked = rng.sample(numbers, 2)
  exclusions = requests[rng.below(requests.size)]
    .replace("FIRST", asked[0])
    .replace("LAST", asked[1])
    .replace("STREET", street)
  addresses = numbers.map(number => "{number} {street}\n").join("")
  tab = open_campaign(Campaign { addresses, streets: "0 {street}", exclusions })
  tab.click("Sheets")
  shown = tab.texts(css(".door"))
  if shown.is_empty() {
    expect tab.is_disabled("Download all as CSV") and tab.count(css(".held-back li")) == 1
  } else {
    expect (exclusions, shown.sorted())
      == (exclusions, numbers.filter(it => not asked.has(it)).sorted())
  }
}
