// Makes up streets from their parts, writes them down as some hand might, and expects all three
// lists to tell them apart.
import random { Rng }
import ./exclusions { Exclusions }
import ./listing { Listing }
import ./street_list { StreetList }

// Each part is given as the page shows it, and then in its other spellings.
const prefixes: List<Text> = ["", "", "N/north/N.", "E/East", "SW/Southwest"]
const types: List<Text> = ["St/street", "Ave/AVENUE/Av", "Ct/Court", "Ter/Terrace"]
const suffixes: List<Text> = ["", "", "NW/northwest", "S/South"]

const names: List<Text> = [
  "N/n.", "North/NORTH", "S", "South", "E", "East/east", "W", "West", "NE/ne", "Northeast", "SW",
  "Southwest", "Court/Ct", "Terrace/ter", "Avenue/Ave", "Mount/Mt", "Street", "Main", "2nd/Second",
  "Old North", "Old Court", "Circle View/Cir View", "St Clair/Saint Clair", "Dr King",
  "Mt Hope/Mount Hope",
]

// Returns a street as it should be shown, and three ways of writing it.
fn any_street(edit rng: Rng) -> (Text, List<Text>) {
  parts = [prefixes, names, types, suffixes]
    .map(choices => choices[rng.below(choices.size)].split('/').list().map(it => Text(it)))
    .filter(spellings => spellings[0] != "")
  (
    parts.map(spellings => copy spellings[0]).join(" "),
    List.filled_by(
      3,
      _ => parts.map(spellings => copy spellings[rng.below(spellings.size)]).join(" "),
    ),
  )
}

test "a street is shown by its own name, in all three lists, however it's written" (seed: u32) {
  var rng = random.new(seed)
  (shown, written) = any_street(edit rng)
  listed = Listing.read("12 {written[0]} 3B")
  expect listed.doors().map(door => door.label()) == ["12 {shown} #3B"]
  expect StreetList.read("0 {written[1]}").blocks.map(block => block.street) == [shown]
  expect Exclusions.read("12 {written[2]} Apt 3B", listed).doors() == listed.doors()
}

test "an exclusion keeps out its own street's house and no other's, even if it runs on" (
  seed: u32,
) {
  var rng = random.new(seed)
  (prefix, ending) = (["", "E ", "North "][rng.below(3)], [" St", " Avenue"][rng.below(2)])
  streets = names.map(name => "{prefix}{name.cut('/').0}{ending}")
  listed = Listing.read(streets.map(street => "12 {street}\n").join(""))
  expect Set.of(listed.doors()).size == streets.size

  at = rng.below(streets.size)
  remark = ["", " dog", ": dog", " dog in drive", " Hartford CT"][rng.below(5)]
  excluded = Exclusions.read("12 {streets[at]}{remark}", listed)
  expect excluded.doors() == [listed.doors()[at]]
}

fn shown(written: Str) -> Text { spell(plain_words(written)) }

test shown {
  "north"                => "North"
  "North Broadway"       => "N Broadway"
  "Broadway North"       => "Broadway N"
  "North Court"          => "North Ct"
  "North Court Street"   => "N Court St"
  "North Avenue B"       => "N Ave B"
  "North Avenue 54"      => "N Ave 54"
  "North Avenue East"    => "North Ave E"
  "North County Road 9"  => "N County Rd 9"
  "Main Street Court"    => "Main St Ct"
  "Saint Street"         => "Saint St"
  "North St Springfield" => "North St Springfield"
}
