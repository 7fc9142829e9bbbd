// Doors, and the buildings that they're in.

pub type HouseNumber = Int where 0 <= it <= 999_999
pub type Side = odd | even

// One street address. The suffix is the "A" of 12A, or the "½" of 12½.
pub data Building { street: Text, number: HouseNumber, suffix: Text = "" }

// A place to leave one leaflet. A house's door has no unit.
pub data Door { building: Building, unit: Text = "" }

pub fn Building.side(self) -> Side {
  if @number % 2 == 1 { :odd } else { :even }
}

pub fn Building.house(self) -> Text { "{@number}{@suffix}" }

pub fn Building.label(self) -> Text { "{@house()} {@street}" }

pub fn Door.label(self) -> Text {
  if @unit.is_empty() { @building.label() } else { "{@building.label()} #{@unit}" }
}
