import test_tabs { css }
import ../helpers { village_for }

with test_tabs

test "each block has its packet's color, and a shape for each eligible building" {
  set_time_limit(120s)
  tab = village_for(3)
  blocks: List<(Str, Size, Int)> = [
    ("100–199 Oak St", 0, 4), ("1–49 Elm Ave", 0, 1), ("200–299 Oak St", 1, 2),
    ("300–399 Oak St", 2, 1),
  ]
  for (label, packet, buildings) in blocks {
    shape = `.block[aria-label="` + label + `"]`
    expect (tab.attribute(css(shape), "style") else "").contains(colors.of_packet(packet))
    expect (tab.attribute(css("{shape} .buildings"), "d") else "").bytes.count(byte => byte == 'Z')
      == buildings
  }

  expect tab.texts(css(".marker")) == ["1", "2", "3"]
  expect tab.texts(css(".street-name")) == ["Oak St", "Oak St", "Elm Ave", "Oak St"]
  expect tab.count(css(".barrier")) == 1
}
