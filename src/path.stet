// The random numbers behind a surface, and the path through the targets that they choose.

import random
import ./numbers
import ./sites { Sites }

// `order` has each target's index once, in the order of the visits. `normals[i]` is the standard
// normal number for target i. It's unused if that location was measured or visited earlier.
pub data RandomNumbers { order: List<Int>, normals: List<F64> }

internal fn RandomNumbers.suits(self, target_count: Size) -> Bool {
  @order.sorted() == List.filled_by(target_count, target => target)
    and @normals.size == target_count
    and @normals.all(numbers.is_usable)
}

pub fn random_order(target_count: Size, edit rng: random.Rng) -> List<Int> {
  var order = List.filled_by(target_count, target => target)
  rng.shuffle(edit order)
  order
}

// Returns the targets in `order` that need a value drawn, which is the first at each unmeasured
// site.
pub fn path_through(sites: Sites, order: [Int]) -> List<Int> {
  var is_taken = List.filled_by(sites.points.size, site => site < sites.measured_values.size)
  var path = List<Int>()
  for target in order {
    site = sites.of_target[target]
    if is_taken[site] { continue }
    is_taken[site] = true
    path.push(target)
  }

  path
}

// Returns the step of the path at which each site gets its value. That's -1 for a measured one.
pub fn turns_along(sites: Sites, path: [Int]) -> List<Int> {
  var turns = List.filled(sites.points.size, -1)
  for step, target in path { turns[sites.of_target[target]] = step }
  turns
}
