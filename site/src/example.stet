// A made-up town to show on a first visit, with a list as untidy as a real one.
import random { Rng }
import ./rules/block { Block }
import ./rules/campaign { Campaign }
import ./rules/street_list { StreetList }

const streets: Str = embed "example_streets.txt"

const oddities: List<Text> = [
  "450 Main St Apts 1-36",
  "351 Main St Apts 1-24",
  "250 Market Ave, Apts 101-118",
  "351 Station Rd Apts 1-30",
  "250 Wharf St Units 1-16",
  "151 2nd Ave Apts 1-8",
  "Apt 1A, 550 Birch Street",
  "550 Birch St #1B",
  "2a/550 Birch St",
  "550 birch st. unit 2-B",
  "155A Orchard St",
  "450 Main Street, Apt 7",
  "14 Ferry Rd",
  "912 Main St",
  "The Old Mill",
]

const exclusions = """
  450 Main St Apt 12 (asked us not to)
  151 Second Avenue (no leaflets in the building)
  201 Birch St (dog)
  """

pub fn campaign() -> Campaign {
  names = "Amara Ben Carmen Dev Elif Femi Grace Hugo Ines Jun Kofi Lena".words()
    .list()
    .map(name => Text(name))

  Campaign { title: "Rosa Okafor for Mayor", addresses: addresses(), streets, exclusions, names }
}

fn addresses() -> Text {
  var rng = random.new(2027), lines = oddities
  for block in StreetList.read(streets).blocks {
    for house in 1..=rng.between(9, 22) { lines.push(scrawled(block, house, edit rng)) }
  }

  rng.shuffle(edit lines)
  lines.join("\n")
}

fn scrawled(block: Block, house: Int, edit rng: Rng) -> Text {
  address = "{block.low + house} {block.street}"
  match rng.below(8) {
    0 => address.lower_ascii()
    1 => "{address}, Fairhaven"
    2 => if address.ends_with(" St") { "{address}reet" } else { address.replace("Ave", "Avenue") }
    3 => "{address}."
    else => address
  }
}
