// Finds the known sites that are nearest to a site, within the search limits.

import ./geometry { Ellipsoid, Point }
import ./kd_tree { Bounds, KdTree, root }
import ./metric { Metric, SquaredDistance }
import ./octants { Octant, has_room_in, octant_count, octant_of }
import ./reach { are_moderate, is_within }
import ./refusal { OctantRefusal, Refusal }

// A value is drawn from the nearest `max_neighbors` known values that are in the ellipsoid around
// it, or on its edge. Nearness is relative to the ellipsoid's radius in that direction.
pub data Search { within: Ellipsoid, max_neighbors: Int = 24 }

// True if a value at this offset from a target is in the search's ellipsoid around it, both as the
// search measures it and by the caller's own radii and angles.
pub spec fn Search.reaches(self, offset: Point) -> Bool {
  metric = Metric.new(@within)
  metric.squared_distance(offset) <= metric.edge
    and (not are_moderate(@within, offset) or is_within(@within, offset))
}

// What a search needs that's the same for every surface.
pub type Finder {
  pub readonly search: Search,
  pub readonly max_per_octant: Int? = none,
  metric: Metric,
  tree: KdTree,
  extents: List<Bounds> = [],  // Those of the tree's nodes, if there's a `max_per_octant`.
} where search.max_neighbors >= 1
  claim identical(@metric, Metric.new(@search.within))
  claim @metric.keeps_within(@search.within)
  claim if @max_per_octant is some(most) { most >= 1 }

// True if site i is at `points[i]`.
pub spec fn Finder.indexes(self, points: [Point]) -> Bool {
  @tree.points.size == points.size
    and every site, point in points { identical(@tree.points[site], point) }
}

pub fn Finder.new(points: [Point], search: Search) -> Finder fails Refusal {
  claim if succeeds { identical(result.search, search) and result.indexes(points) }

  if search.max_neighbors < 1 or not search.within.is_usable() { fail :bad_search }

  metric = Metric.new(search.within)
  Finder { search, metric, tree: KdTree.new(points, metric.frame) }
}

pub fn Finder.with_max_per_octant(take self, most: Int) -> Finder fails OctantRefusal {
  if most < 1 { fail :bad_max_per_octant }

  extents = @tree.extents()
  Finder { ..self, max_per_octant: most, extents }
}

// When each site gets its value, and the earliest such turn in each of the tree's nodes.
pub type Schedule { pub readonly turns: List<Int>, first_turns: List<Int> }

pub fn Finder.schedule(self, take turns: List<Int>) -> Schedule {
  claim result.turns == old turns

  var first_turns = List.filled(@tree.nodes.size, Int.max_value())
  for site, turn in turns {
    var index = @tree.leaf_of_site[site]
    while index >= root and turn < first_turns[index] {
      first_turns[index] = turn
      index /= 2
    }
  }

  Schedule { turns, first_turns }
}

// Sorting sites by this brings together those that are near each other.
pub fn Finder.region_of(self, site: Size) -> Int { @tree.leaf_of_site[site] }

pub data Neighbor { site: Size, squared_distance: SquaredDistance }

// A tie goes to the lower site, so to a measurement, then a non-detect, and then a target.
fn Neighbor.is_before(self, other: Neighbor) -> Bool {
  @squared_distance < other.squared_distance
    or (@squared_distance == other.squared_distance and @site < other.site)
}

type Query { center: Point, bounds: Bounds, turn: Int }

fn Finder.query(self, site: Size, schedule: Schedule) -> Query {
  require site < @tree.points.size, site < schedule.turns.size

  center = @tree.points[site]
  Query { center, bounds: Bounds.around(center, @metric.frame), turn: schedule.turns[site] }
}

spec fn Finder.admits(self, query: Query, schedule: Schedule, neighbor: Neighbor) -> Bool {
  neighbor.site < @tree.points.size
    and neighbor.site < schedule.turns.size
    and schedule.turns[neighbor.site] < query.turn
    and identical(
      neighbor.squared_distance,
      @metric.squared_distance(@tree.points[neighbor.site].minus(query.center)),
    )
    and neighbor.squared_distance <= @metric.edge
    and @metric.may_reach(@tree.points[neighbor.site].minus(query.center))
}

pub fn Finder.is_in_octant(self, site: Size, center: Point, octant: Int) -> Bool {
  @tree.points.get(site) is some(point) and octant_of(point.minus(center)) == octant
}

pub spec fn Finder.count_in(self, found: [Neighbor], center: Point, octant: Int) -> Int {
  found.count(each => @is_in_octant(each.site, center, octant))
}

spec fn Finder.overfills_no_octant(self, found: [Neighbor], center: Point) -> Bool {
  most = @max_per_octant else return true
  every octant in 0..octant_count { @count_in(found, center, octant) <= most }
}

// Replaces `found` with the site's neighbors among those that have an earlier turn, nearest first.
pub fn Finder.find(self, site: Size, schedule: Schedule, edit found: List<Neighbor>) {
  require site < @tree.points.size, site < schedule.turns.size
  claim found.size <= @search.max_neighbors
  claim every neighbor in found { @admits(@query(site, schedule), schedule, neighbor) }
  claim every neighbor in found {
    @search.reaches(@tree.points[neighbor.site].minus(@tree.points[site]))
  }

  claim @overfills_no_octant(found, @tree.points[site])

  found.clear()
  query = @query(site, schedule)
  if @max_per_octant is none {
    var no_cutoffs: [F64; 0] = []
    @search_node(root, query, schedule, edit found, edit no_cutoffs)
  } else {
    var cutoffs = [F64.infinity(); octant_count]
    @search_node(root, query, schedule, edit found, edit cutoffs)
  }
}

// `cutoffs` has, for each octant, the squared distance beyond which it has no room. It's empty if
// octants have no limit. Each size gets its own code, so that such a search pays nothing for them.
fn Finder.search_node<n>(
  self,
  index: Size,
  query: Query,
  schedule: Schedule,
  edit found: List<Neighbor>,
  edit cutoffs: [F64; n],
) {
  require root <= index < @tree.nodes.size
  proved require found.size <= @search.max_neighbors
  proved require every neighbor in found { @admits(query, schedule, neighbor) }
  proved require @overfills_no_octant(found, query.center) and (n == 0) == (@max_per_octant is none)
  claim found.size <= @search.max_neighbors
  claim every neighbor in found { @admits(query, schedule, neighbor) }
  claim @overfills_no_octant(found, query.center)
  decreases @tree.nodes.size - index

  node = @tree.nodes[index]
  if node.is_leaf() {
    for entry in @tree.entries[node.start..node.end] {
      if schedule.turns[entry.site] >= query.turn { continue }
      offset = entry.point.minus(query.center)
      if @metric.lower_bound(offset) > @cutoff(found) { continue }

      neighbor = Neighbor { site: entry.site, squared_distance: @metric.squared_distance(offset) }
      if not (neighbor.squared_distance <= @metric.edge) { continue }

      if n > 0 and @max_per_octant is some(most) {
        @offer_to_octant(neighbor, query.center, most, edit found, edit cutoffs)
      } else {
        @offer(neighbor, edit found)
      }
    }

    return
  }

  // The nearer child goes first, since what it holds often rules out the other.
  gaps = [
    @tree.nodes[2 * index].bounds.squared_gap(query.bounds),
    @tree.nodes[2 * index + 1].bounds.squared_gap(query.bounds),
  ]
  nearer = Int(gaps[1] < gaps[0])
  for side in [nearer, 1 - nearer] {
    child = 2 * index + side
    if schedule.first_turns[child] < query.turn
        and gaps[side] <= @cutoff(found)
        and (n == 0 or has_room_in(@extents[child], query.center, gaps[side], cutoffs)) {
      // allow(deep-input): each level of the tree halves the number of sites.
      @search_node(child, query, schedule, edit found, edit cutoffs)
    }
  }
}

// Returns the squared distance beyond which a site can't join those that were found.
fn Finder.cutoff(self, found: [Neighbor]) -> F64 {
  if found.size < @search.max_neighbors {
    @metric.edge.rounded
  } else {
    found[found.size - 1].squared_distance.rounded
  }
}

// Inserts a neighbor in order, and drops the farthest if that makes too many.
fn Finder.offer(self, neighbor: Neighbor, edit found: List<Neighbor>) {
  claim found.size <= max((old found).size, @search.max_neighbors)
  claim every kept in found {
    identical(kept, neighbor) or any earlier in old found { identical(kept, earlier) }
  }

  claim every center: Point {
    every octant in 0..octant_count {
      @count_in(found, center, octant)
        <= @count_in(old found, center, octant) + Int(@is_in_octant(neighbor.site, center, octant))
    }
  }

  var at = found.size
  found.push(neighbor)
  while at > 0 and neighbor.is_before(found[at - 1]) {
    invariant every center: Point {
      every octant in 0..octant_count {
        @count_in(found, center, octant)
          == @count_in(old found, center, octant)
            + Int(@is_in_octant(found[at].site, center, octant))
      }
    }

    found[at] = found[at - 1]
    at -= 1
  }

  found[at] = neighbor
  if found.size > @search.max_neighbors { _ = found.pop() }
}

// Like `offer`, but if the neighbor's octant is full, it can only replace a farther one there.
fn Finder.offer_to_octant(
  self,
  neighbor: Neighbor,
  center: Point,
  most: Int,
  edit found: List<Neighbor>,
  edit cutoffs: [F64],
) {
  proved require @max_per_octant == most and @overfills_no_octant(found, center)
  claim @overfills_no_octant(found, center)
  claim found.size <= max((old found).size, @search.max_neighbors)
  claim every kept in found {
    identical(kept, neighbor) or any earlier in old found { identical(kept, earlier) }
  }

  octant = octant_of(@tree.points[neighbor.site].minus(center))
  if @farthest_if_full(octant, center, most, found) is some(at) {
    if not neighbor.is_before(found[at]) { return }
    found.remove(at)
  }

  @offer(neighbor, edit found)
  if @farthest_if_full(octant, center, most, found) is some(at) {
    cutoffs[octant] = found[at].squared_distance.rounded
  }
}

// Returns where the octant's farthest neighbor is, unless it has fewer than `most`.
fn Finder.farthest_if_full(
  self,
  octant: Octant,
  center: Point,
  most: Int,
  found: [Neighbor],
) -> Int? {
  if found.count(each => @is_in_octant(each.site, center, octant)) < most { return none }

  found.find_last_where(each => @is_in_octant(each.site, center, octant))
}
