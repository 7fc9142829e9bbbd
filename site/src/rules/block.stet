// A block is a stretch of one street, with the buildings on both of its sides.
import json { Json }
import ./door { Building, HouseNumber }
import ./plain_text { plain_words }
import ./street_name

pub data Block { street: Text, low: Int, high: Int }

pub Block is Json

// A block's position in its town's list of blocks.
pub type BlockId = Size

// Reads "300 Oak St" as the numbers from 300 to 399, or takes a range, as in "1-48 Oak St".
pub fn Block.read(text: Str) -> Block? {
  words = plain_words(text)
  street = match words {
    [_, "block", "of", _, ..] => words[3..]
    [_, "block", _, ..] => words[2..]
    [_, _, ..] => words[1..]
    else => return none
  }

  if street_name.has_house_number(street) { return none }
  (low, high) = try read_numbers(words[0])
  Block { street: street_name.spell(street), low, high }
}

fn read_numbers(word: Str) -> (Int, Int)? {
  (from, to) = word.cut('-')
  low: Int = try HouseNumber.of(try from.to_int())
  if to is some(last) {
    high: Int = try HouseNumber.of(try last.to_int())
    return if low <= high { (low, high) } else { none }
  }

  if low == 1 { (0, 99) } else if low % 100 == 0 { (low, low + 99) } else { none }
}

pub fn Block.holds(self, building: Building) -> Bool {
  @low <= building.number <= @high and @street == building.street
}

pub fn Block.clashes_with(self, other: Block) -> Bool {
  @low <= other.high and other.low <= @high and @street == other.street and self != other
}

pub fn Block.label(self) -> Text { "{@low}–{@high} {@street}" }

expect Block.read(each("300 Oak St", "300 block of oak street", "300–399 Oak St"))
  == Block { street: "Oak St", low: 300, high: 399 }

expect Block.read(each("0 Oak St", "1 Oak St"))?.label() == "0–99 Oak St"

expect Block.read(each("Oak St", "300", "350 Oak St", "9-2 Oak St", "100 Oak St 200 Oak St"))
  is none
