// How many volunteers share the town.
pub type Volunteers = Int where 1 <= it <= 99, "Give a number from 1 to 99."
