// The random numbers behind a surface, and the path through the targets that they choose.

import random
import ./numbers
import ./sites { Sites }

// `order` has each target's index once, in the order of the visits. `normals[i]` is the standard
// normal number for target i. It's unused if that location has a reading or was visited earlier.
pub data RandomNumbers { order: List<Int>, normals: List<F64> }

pub spec fn lists_every_target(order: [Int], target_count: Int) -> Bool {
  every target in 0..target_count { order.has(target) }
}

internal fn RandomNumbers.suits(self, target_count: Size) -> Bool {
  claim if result { lists_every_target(@order, target_count) }

  @order.sorted() == List.filled_by(target_count, target => target)
    and @normals.size == target_count
    and @normals.all(numbers.is_usable)
}

pub fn random_order(target_count: Size, edit rng: random.Rng) -> List<Int> {
  claim lists_every_target(result, target_count)

  var order = List.filled_by(target_count, target => target)
  rng.shuffle(edit order)
  order
}

// True if the path visits each site once, except that it skips those with a reading.
pub spec fn visits_each_site_once(sites: Sites, path: [Int]) -> Bool {
  repeats_no_site(sites, path)
    and every site in 0..sites.points.size { is_known_after(sites, path, site) }
}

// True if each step is to a target whose site has no value yet.
pub spec fn repeats_no_site(sites: Sites, path: [Int]) -> Bool {
  every step, target in path {
    0 <= target < sites.of_target.size
      and not is_known_after(sites, path[..step], sites.of_target[target])
  }
}

// True if the site has a reading, or is visited in these steps.
pub spec fn is_known_after(sites: Sites, steps: [Int], site: Int) -> Bool {
  0 <= site < sites.reading_count() or any target in steps {
    0 <= target < sites.of_target.size and sites.of_target[target] == site
  }
}

// True if no step jumps ahead of a target in the order whose site has no value yet.
spec fn follows_order(sites: Sites, path: [Int], order: [Int]) -> Bool {
  every step, target in path {
    any place, listed in order {
      listed == target and every earlier in order[..place] {
        0 <= earlier < sites.of_target.size
          and is_known_after(sites, path[..step], sites.of_target[earlier])
      }
    }
  }
}

// Returns the targets in `order` that need a value drawn, which is the first at each site that
// has no reading.
pub fn path_through(sites: Sites, order: [Int]) -> List<Int> {
  claim if lists_every_target(order, sites.of_target.size) { visits_each_site_once(sites, result) }
  claim follows_order(sites, result, order)

  var is_taken = List.filled_by(sites.points.size, site => site < sites.reading_count())
  var path = List<Int>()
  for done, target in order {
    invariant every site, taken in is_taken { taken == is_known_after(sites, path, site) }
    invariant repeats_no_site(sites, path)
    invariant every earlier in order[..done] {
      0 <= earlier < sites.of_target.size and is_taken[sites.of_target[earlier]]
    }

    site = sites.of_target[target]
    if is_taken[site] { continue }
    is_taken[site] = true
    path.push(target)
  }

  path
}

// True if each site's turn is the step of the path that visits it, or -1 if it has a reading.
pub spec fn are_turns_along(sites: Sites, path: [Int], turns: [Int]) -> Bool {
  turns.size == sites.points.size
    and every site in 0..sites.reading_count() { turns[site] == -1 }
    and every step, target in path {
      0 <= target < sites.of_target.size and turns[sites.of_target[target]] == step
    }
}

pub fn turns_along(sites: Sites, path: [Int]) -> List<Int> {
  claim if repeats_no_site(sites, path) { are_turns_along(sites, path, result) }

  var turns = List.filled(sites.points.size, -1)
  for step, target in path { turns[sites.of_target[target]] = step }

  turns
}

pub proof fn earlier_turns_are_known(sites: Sites, path: [Int], turns: [Int], step: Int) {
  require visits_each_site_once(sites, path), are_turns_along(sites, path, turns)
  require 0 <= step < path.size
  claim every site, turn in turns { (turn < step) == is_known_after(sites, path[..step], site) }
}
