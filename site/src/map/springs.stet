// Finds the rough shape of one connected piece of town, by pulling its corners toward the distances
// that its streets put between them.
import graph { Network }
import random
import ./point { Point }

// A stretch of street from one corner to the next.
pub data Link { from: Size, to: Size, street: Text }

data Spring { moved: Size, anchor: Size, length: F64 }

// Far corners are only measured from this many landmarks, which keeps a large town quick.
const max_landmarks = 24
const passes = 40

pub fn rough_shape(corner_count: Size, links: [Link]) -> List<Point> {
  var rng = random.new(1)
  var springs = near_springs(links) + far_springs(corner_count, links)
  rng.shuffle(edit springs)
  longest = springs.max_by(spring => spring.length)?.length else 1.0
  var points = List.filled_by(corner_count, _ => Point { x: rng.float(), y: rng.float() })
  for pass in 0..passes {
    // At first every spring pulls all the way, and by the end only the short ones pull at all.
    progress = F64(pass) / F64(passes - 1)
    strength = (longest * longest).pow(1.0 - progress) * F64(0.05).pow(progress)
    for spring in springs { pull(edit points, spring, strength) }
  }

  points
}

fn pull(edit points: List<Point>, spring: Spring, strength: F64) {
  gap = points[spring.moved].minus(points[spring.anchor])
  share = min(1.0, strength / (spring.length * spring.length))
  correction = gap.with_length(spring.length).minus(gap)
  points[spring.moved] = points[spring.moved].plus(correction.times(share))
}

// A link is one long. A street carries straight on through a corner, and others turn off squarely.
fn near_springs(links: [Link]) -> List<Spring> {
  var leaving = Map<Size, List<Link>>()
  for link in links {
    leaving.get_or_insert(link.from, []).push(link)
    leaving.get_or_insert(link.to, []).push(Link { ..link, from: link.to, to: link.from })
  }

  var springs = List<Spring>()
  for corner, ways in leaving {
    for way in ways {
      springs.push(Spring { moved: way.to, anchor: corner, length: 1.0 })
      for other in ways {
        length = if other.street == way.street { 2.0 } else { F64(2.0).sqrt() }
        if other.to != way.to {
          springs.push(Spring { moved: way.to, anchor: other.to, length })
        }
      }
    }
  }

  springs
}

// Each landmark is the corner that's farthest from those before it.
fn far_springs(corner_count: Size, links: [Link]) -> List<Spring> {
  network = Network.undirected(corner_count, links.map(link => (Int(link.from), Int(link.to))))
    else panic("links join known corners")
  var springs = List<Spring>(), nearest = List.filled(corner_count, Int.max_value())
  for _ in 0..min(corner_count, max_landmarks) {
    landmark = nearest.find(nearest.max() else break) else break
    paths = network.shortest_paths([landmark], List.filled(links.size, u32(1)))
    for corner in 0..corner_count {
      hops = paths.cost(corner) else panic("the piece is connected")
      nearest[corner] = min(nearest[corner], hops)
      if hops > 2 {
        springs.push(Spring { moved: corner, anchor: landmark, length: F64(hops) })
      }
    }
  }

  springs
}
