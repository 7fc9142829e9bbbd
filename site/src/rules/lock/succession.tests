import random
import ../balance
import ../helpers { blocks_of, survey_of }
import ../made_up { Crew }
import ./fitting

// Packets are parted by semicolons, and "Aish" is read as "Ash". Returns each block's packet, or 0.
fn packets_of(lock: Str, streets: Str) -> List<Int> {
  saved = lock.split(';').list().map(packet => blocks_of(packet))
  blocks = blocks_of(streets)
  after = carried(saved, [], blocks, Map.of(["Aish"], it => (Text(it), "Ash")))
  blocks.map(block => (after.find_where(packet => packet.has(block)) else -1) + 1)
}

test packets_of {
  "0 Oak; 1-48 Ash", "0 Oak, 1-50 Ash"                          => [1, 2]
  "0 Oak; 1-48 Ash", "1-20 Ash, 21-48 Ash, 49-99 Ash, 1-48 Elm" => [2, 2, 0, 0]
  "1-48 Ash; 49-99 Ash", "1-40 Ash, 41-99 Ash"                  => [1, 2]
  "1-48 Ash; 49-99 Ash", "1-48 Ash, 49-60 Ash"                  => [1, 2]
  "0 Oak; 51-60 Ash; 41-50 Ash", "41-60 Ash"                    => [2]
  "1-10 Ash, 11-20 Ash; 21-35 Ash", "1-35 Ash"                  => [2]
  "0 Oak; 0 Aish", "1-20 Ash, 21-120 Ash, 200 Ash"              => [2, 2, 0]
  "0 Oak; 0 Aash", "0 Ash"                                      => [0]
  "0 Aish; 0 Ash", "0 Ash"                                      => [2]
  "0 Aish; 1-10 Ash", "1-50 Ash"                                => [2]
}

test "what's left of a mended block waits for a new one, but yields to a neighbor that widens" {
  saved: List<List<Block>> = [blocks_of("1-48 Ash"), blocks_of("49-52 Ash")]
  narrowed = blocks_of("1-20 Ash, 49-52 Ash")
  (lock, given_up) = pruned(carried(saved, [], narrowed, Map()), [], narrowed, Map())
  expect lock == [blocks_of("1-20 Ash, 21-48 Ash"), blocks_of("49-52 Ash")]
  expect pruned(lock, given_up, narrowed, Map()) == (lock, blocks_of("21-48 Ash"))

  (added, packet) = each(("21-40 Ash", 0), ("22-52 Ash", 1))
  blocks = blocks_of("1-20 Ash, {added}")
  expect carried(lock, given_up, blocks, Map())[packet].has(blocks[1])
}

test "mending takes no door from a territory, whether or not the lock is saved in between" (
  seed: u32,
  volunteers: Crew,
) {
  var rng = random.new(seed), town = made_up.mendable_town(edit rng)
  first = survey_of(town.streets(), town.addresses)
  proposed = balance.propose(first, volunteers, seed, rounds: 10)
  printed = proposed.map(blocks => blocks.flat_map(block => first.doors[block]))
  var lock = fitting.renewed(first, proposed, []), given_up = List<Block>()
  for step in 0..9 {
    match step % 3 {
      0 => town.narrow(edit rng)
      1 => town.divide(edit rng)
      else => town.widen(edit rng)
    }

    survey = survey_of(town.streets(), town.addresses)
    now = carried(lock, given_up, survey.town.blocks, Map())
    fitted = fitting.restore(survey, now) else []
    made_up.expect_lawful(survey, fitted)
    for at, doors in printed {
      expect doors.all(door => fitted[at].any(block => survey.doors[block].has(door)))
    }

    // Numbers that a locked block had aren't unused until it's saved without them.
    if step % 3 == 0 or rng.chance(0.5) {
      (lock, given_up) =
        pruned(fitting.renewed(survey, fitted, now), given_up, survey.town.blocks, Map())
      expect carried(lock, given_up, survey.town.blocks, Map()) == lock
      expect fitting.restore(survey, lock) == fitted
    }
  }
}
