// The random numbers behind a surface, and the path through the targets that they choose.

import random
import ./numbers
import ./sites { Sites }

// `order` has each target's index once, in the order of the visits. `normals[i]` is the standard
// normal number for target i. It's unused if that location was measured or visited earlier.
pub data RandomNumbers { order: List<Int>, normals: List<F64> }

pub spec fn lists_every_target(order: [Int], target_count: Int) -> Bool {
  every target in 0..target_count { order.has(target) }
}

internal fn RandomNumbers.suits(self, target_count: Size) -> Bool {
  claim if result { lists_every_target(@order, target_count) }

  @order.sorted() == List.filled_by(target_count, target => target)
    and @normals.size == target_count
    and @normals.all(numbers.is_usable)
}

pub fn random_order(target_count: Size, edit rng: random.Rng) -> List<Int> {
  claim lists_every_target(result, target_count)

  var order = List.filled_by(target_count, target => target)
  rng.shuffle(edit order)
  order
}

pub spec fn visits(sites: Sites, path: [Int], site: Int) -> Int {
  path.count(target => sites.of_target.get(target) is some(visited) and visited == site)
}

// True if the path visits each target's site once, or never if that site was measured.
pub spec fn fills_each_target_once(sites: Sites, path: [Int]) -> Bool {
  every target in 0..sites.of_target.size {
    visits(sites, path, sites.of_target[target])
      == Int(sites.of_target[target] >= sites.measured_values.size)
  }
}

// Returns the targets in `order` that need a value drawn, which is the first at each unmeasured
// site.
pub fn path_through(sites: Sites, order: [Int]) -> List<Int> {
  claim if lists_every_target(order, sites.of_target.size) { fills_each_target_once(sites, result) }

  var is_taken = List.filled_by(sites.points.size, site => site < sites.measured_values.size)
  var path = List<Int>()
  for done, target in order {
    invariant every site, taken in is_taken {
      visits(sites, path, site) == Int(taken and site >= sites.measured_values.size)
    }

    invariant every site in 0..sites.measured_values.size { is_taken[site] }
    invariant every earlier in order[..done] {
      0 <= earlier < sites.of_target.size and is_taken[sites.of_target[earlier]]
    }

    site = sites.of_target[target]
    if is_taken[site] { continue }
    is_taken[site] = true
    path.push(target)
  }

  path
}

// Returns the step of the path at which each site gets its value. That's -1 for a measured one.
pub fn turns_along(sites: Sites, path: [Int]) -> List<Int> {
  var turns = List.filled(sites.points.size, -1)
  for step, target in path { turns[sites.of_target[target]] = step }
  turns
}
