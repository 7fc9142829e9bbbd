// Doors, and the buildings that they're in.
import ./unit_words

pub type HouseNumber = Int where 0 <= it <= 999_999
pub type Side = odd | even

// One street address. The suffix is the "A" of 12A, or the "½" of 12½.
pub data Building { street: Text, number: HouseNumber, suffix: Text = "" }

// One part of a door's name. "Floor 2" has a word and a name, "Rear" has only a word, and an
// apartment has only a name.
pub data DoorPart { word: Text = "", name: Text = "" }

// A place to leave one leaflet. A house's door, or a building's main door, has no parts.
pub data Door { building: Building, parts: List<DoorPart> = [] }

pub fn Building.side(self) -> Side {
  if @number % 2 == 1 { :odd } else { :even }
}

pub fn Building.house(self) -> Text { "{@number}{@suffix}" }

pub fn Building.label(self) -> Text { "{@house()} {@street}" }

pub fn Door.label(self) -> Text {
  if @parts.is_empty() { @building.label() } else { "{@building.label()} #{unit_of(@parts)}" }
}

// Writes a door's name, as in "3B" or "Floor 2, Apt 3".
pub fn unit_of(parts: [DoorPart]) -> Text {
  var text = ""
  for at, part in parts {
    if at > 0 {
      text.add(if part.is_apartment_after(parts[at - 1]) { ", Apt " } else { " " })
    }

    text.add("{part.word} {part.name}".trim())
  }

  text
}

// The second word of "Rear Cottage" or "Lower Level" isn't an apartment.
fn DoorPart.is_apartment_after(self, previous: DoorPart) -> Bool {
  @word == "" and not (previous.name == "" and unit_words.is_plain_word(@name))
}
