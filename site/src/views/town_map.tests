import test_tabs { css, open_tab }
import ../helpers { cut_names, limit_to, open_campaign, open_lists, share_among, village_for }
import ../rules/campaign { Campaign }
import ../rules/helpers as towns

with test_tabs

test "each block has its packet's color, and a shape for each eligible building" {
  set_time_limit(120s)
  tab = village_for(3)
  blocks: List<(Str, Size, Int)> = [
    ("100–199 Oak St", 0, 4), ("1–49 Elm Ave", 0, 1), ("200–299 Oak St", 1, 2),
    ("300–399 Oak St", 2, 1),
  ]
  for (label, packet, buildings) in blocks {
    shape = `.block[aria-label="` + label + `"]`
    expect (tab.attribute(css(shape), "style") else "").contains("{colors.of_shade(packet)}")
    expect (tab.attribute(css("{shape} .buildings"), "d") else "").bytes.count(byte => byte == 'Z')
      == buildings
  }

  expect tab.texts(css(".marker")) == ["1", "2", "3"]
  expect tab.texts(css(".street-name")) == ["Oak St", "Oak St", "Elm Ave", "Oak St"]
  expect tab.count(css(".barrier")) == 1
}

test "with a limit, packets that meet have different colors, on the map and in the list" {
  set_time_limit(120s)
  spokes = List.filled_by(15, at => "Spoke{at}")
  tab = open_campaign(Campaign {
    addresses: spokes.map(street => "1 {street}").join("\n"),
    streets: spokes.map(street => "0 {street}").join(", "),
    volunteers: 1,
    limit: 5,
  })

  on_map =
    spokes.map(street => tab.attribute(css(`.block[aria-label="0–99 ` + street + `"]`), "style"))
  expect Set.of(on_map).size == 15
  expect on_map
    == List.filled_by(15, at => tab.attribute(css(".packet:nth-child({at + 1})"), "style"))
}

test "no packet's number covers another's, when each of the example's blocks is a packet" {
  set_time_limit(120s)
  tab = open_tab("/")
  limit_to(tab, "5")
  discs = tab.bounding_boxes(css(".marker circle"))
  expect discs.size == 54
  for at, disc in discs {
    for other in discs[..at] {
      (across, down) = (disc.x - other.x, disc.y - other.y)
      expect (across * across + down * down).sqrt() >= 0.9 * disc.width
    }
  }
}

test "every name on every map is whole, whatever its length and the width of the page" {
  set_time_limit(180s)
  name = each("", "Doctor Martin Luther King Junior Memorial ", "W".repeat(24) + " ")
  streets = towns.grid(3, 4).replace(" R", " {name}R").replace(" C", " {name}C")
  addresses = ["1 R0 St", "201 R2 St", "101 C1 Ave", "1 C3 Ave"].map(
    line => line.replace(" R", " {name}R").replace(" C", " {name}C")
  )
  tab = open_lists(addresses.join("\n"), streets)
  share_among(tab, 3)
  expect cut_names(tab, "svg[aria-label=Blocks]") == []

  tab.click("Sheets")
  for (width, is_printing) in [(1280, false), (320, false), (700, true)] {
    tab.resize(width, 800)
    tab.set_printing(is_printing)
    for sheet in 1..=3 { expect cut_names(tab, "#sheet-{sheet} .packet-map") == [] }
  }
}
