import ../rules/helpers { straight_street, survey_of }
import ../rules/made_up

fn by_block(streets: Str) -> List<Size> {
  town = survey_of(streets, "").town
  distinct(town, List.filled_by(town.blocks.size, block => [block]))
}

test "the colors repeat, except where that would match a packet at the same corner" {
  expect by_block(straight_street("Oak", 14)) == repeating(14)
  expect by_block(straight_street("Oak", 13) + each("1200 Oak, 0 Oak", "1200 Oak | 0 Oak"))[12] == 1
}

test "more than twelve packets at one corner all differ" {
  expect by_block(List.filled_by(15, at => "0 Spoke{at}").join(", "))
    == List.filled_by(15, at => at)
}

test "blocks that meet never match, in any town" (seed: u32) {
  streets = made_up.streets(seed)
  shades = by_block(streets)
  for block, others in survey_of(streets, "").town.neighbors {
    expect others.all(other => shades[other] != shades[block])
  }
}
