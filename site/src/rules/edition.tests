import ./helpers { lock_of }
import ./plain_text { plain_words }
import ./street_name { shortened }

// Saves a campaign as the first edition did, and opens it.
fn reopened(campaign: Campaign) -> Campaign {
  text = json.encode(campaign).replace(`"edition":2,`, "")
  expect not text.contains("edition")
  read(text) else panic("it opens")
}

fn locked_streets(campaign: Campaign) -> List<List<Text>> {
  campaign.lock.value.packets.map(blocks => blocks.map(block => copy block.street))
}

fn block_on(street: Str) -> Block { Block { street, low: 0, high: 99 } }

fn corrected(misspelled: Text, chosen: Text) -> Corrections {
  Map.of([(misspelled, chosen)], pair => pair)
}

const names: List<Text> = [
  "N", "North", "East", "Southwest", "Court", "Ct", "Terrace", "Street", "Saint", "Str", "Mount",
  "Oak", "Old North", "Circle View", "Saint Clair", "Second",
]

test "an older lock and correction go on naming their street, whatever it's called" {
  for name in names {
    for form in ["NAME", "NAME St", "East NAME Avenue", "NAME Rd NW", "NAME Ave B"] {
      written = form.replace("NAME", name)
      (before, now) = (shortened(plain_words(written)), street_name.spell(plain_words(written)))
      chosen = reopened(Campaign {
        addresses: "1 Oka Ln",
        streets: "0 {written}",
        lock: lock_of([[block_on(before)]]),
        corrections: corrected("Oka Ln", before),
      })

      expect locked_streets(chosen) == [[now]] and chosen.corrections == corrected("Oka Ln", now)

      misspelled =
        reopened(Campaign { addresses: "1 {written}", corrections: corrected(before, "Elm Ln") })
      expect misspelled.corrections == corrected(now, "Elm Ln")
    }
  }
}

test "a block that stood for both streets is both, and so is one that's off the junctions" {
  streets = each("0 N St, 0 North St", "0 Oak St", "")
  expect locked_streets(reopened(Campaign { streets, lock: lock_of([[block_on("N St")]]) }))
    == [["N St", "North St"]]
}

test "each block goes to the street that has its numbers" {
  locked: List<List<Block>> = [[block_on("N St")], [Block { street: "N St", low: 100, high: 199 }]]
  expect locked_streets(reopened(Campaign {
    streets: "0 North St, 100 N St",
    lock: lock_of(locked),
  })) == [["North St"], ["N St"]]
}

test "a correction that covered both spellings still does" {
  addresses = each("1 N Rd\n2 North Rd", "")
  opened = reopened(Campaign { addresses, corrections: corrected("N Rd", "Oak St") })
  expect opened.corrections.keys() == ["N Rd", "North Rd"]
}

test "one that led to both streets leads to the one that has its doors, or is more like it" {
  (streets, misspelled, meant) = each(
    ("0 N St, 100 North St", "Nroth St", "N St"),
    ("100 N St, 0 North St", "M St", "North St"),
    ("0 N St, 0 North St", "Nroth St", "North St"),
    ("0 N St, 0 North St", "M St", "N St"),
  )
  corrections = corrected(misspelled, "N St")
  expect reopened(Campaign { addresses: "1 {misspelled}", streets, corrections }).corrections
    == corrected(misspelled, meant)
}

test "in today's campaigns, N St is just that" {
  campaign = Campaign {
    streets: "0 North St",
    lock: lock_of([[block_on("N St")]]),
    corrections: corrected("Oka St", "N St"),
  }

  expect read(json.encode(campaign)) == campaign
}

test "a block that an older lock kept beside its successor has been given up" {
  (stale, waiting) = (Block { street: "Oak St", low: 1, high: 48 }, block_on("Elm St"))
  locked: List<List<Block>> = [[stale, waiting], [block_on("Oak St")]]
  expect reopened(Campaign { streets: "0 Oak St", lock: lock_of(locked) }).lock.value.given_up
    == [stale]
}
