// Finds the known sites that are nearest to a site, within the search limits.

part neighbors/octant_limit

import ./geometry { Ellipsoid, Point }
import ./kd_tree { Bounds, KdTree, Node, root }
import ./metric { Metric, SquaredDistance }
import ./octants { Octant, has_room_in, octant_count, octant_of }
import ./reach { are_moderate, is_within }
import ./refusal { OctantRefusal, Refusal }

// A value is drawn from the nearest `max_neighbors` known values that are in the ellipsoid around
// it, or on its edge. Nearness is relative to the ellipsoid's radius in that direction.
pub data Search { within: Ellipsoid, max_neighbors: Int = 24 }

// True if a value at this offset from a target is in the search's ellipsoid around it, both as the
// search measures it and by the caller's own radii and angles.
pub spec fn Search.reaches(self, offset: Point) -> Bool {
  metric = Metric.new(@within)
  metric.squared_distance(offset) <= metric.edge
    and (not are_moderate(@within, offset) or is_within(@within, offset))
}

// What a search needs that's the same for every surface.
pub type Finder {
  pub readonly search: Search,
  metric: Metric,
  tree: KdTree,
  octant_limit: OctantLimit? = none,
} where search.max_neighbors >= 1
  claim identical(@metric, Metric.new(@search.within))
  claim @metric.keeps_within(@search.within)

pub fn Finder.points(self) -> [Point] {
  claim @indexes(result)

  @tree.points
}

// True if site i is at `points[i]`.
pub spec fn Finder.indexes(self, points: [Point]) -> Bool {
  @tree.points.size == points.size
    and every site, point in points { identical(@tree.points[site], point) }
}

pub fn Finder.new(points: [Point], search: Search) -> Finder fails Refusal {
  claim if succeeds { identical(result.search, search) and result.indexes(points) }

  if search.max_neighbors < 1 or not search.within.is_usable() { fail :bad_search }

  metric = Metric.new(search.within)
  Finder { search, metric, tree: KdTree.new(points, metric.frame) }
}

// When each site gets its value, and the earliest such turn in each of the tree's nodes.
pub type Schedule { pub readonly turns: List<Int>, first_turns: List<Int> }

pub fn Finder.schedule(self, take turns: List<Int>) -> Schedule {
  claim result.turns == old turns

  var first_turns = List.filled(@tree.nodes.size, Int.max_value())
  for site, turn in turns {
    var index = @tree.leaf_of_site[site]
    while index >= root and turn < first_turns[index] {
      first_turns[index] = turn
      index /= 2
    }
  }

  Schedule { turns, first_turns }
}

// Sorting sites by this brings together those that are near each other.
pub fn Finder.region_of(self, site: Size) -> Int { @tree.leaf_of_site[site] }

pub data Neighbor { site: Size, squared_distance: SquaredDistance }

// A tie goes to the lower site, so to a measurement, then a non-detect, and then a target.
fn Neighbor.is_before(self, other: Neighbor) -> Bool {
  @squared_distance < other.squared_distance
    or (@squared_distance == other.squared_distance and @site < other.site)
}

type Query { center: Point, bounds: Bounds, turn: Int }

fn Finder.query(self, site: Size, schedule: Schedule) -> Query {
  require site < @tree.points.size, site < schedule.turns.size

  center = @tree.points[site]
  Query { center, bounds: Bounds.around(center, @metric.frame), turn: schedule.turns[site] }
}

spec fn Finder.admits(self, query: Query, schedule: Schedule, neighbor: Neighbor) -> Bool {
  neighbor.site < @tree.points.size
    and neighbor.site < schedule.turns.size
    and schedule.turns[neighbor.site] < query.turn
    and identical(
      neighbor.squared_distance,
      @metric.squared_distance(@tree.points[neighbor.site].minus(query.center)),
    )
    and neighbor.squared_distance <= @metric.edge
    and @metric.may_reach(@tree.points[neighbor.site].minus(query.center))
}

// Replaces `found` with the site's neighbors among those that have an earlier turn, nearest first.
pub fn Finder.find(self, site: Size, schedule: Schedule, edit found: List<Neighbor>) {
  require site < @tree.points.size, site < schedule.turns.size
  claim found.size <= @search.max_neighbors
  claim every neighbor in found { @admits(@query(site, schedule), schedule, neighbor) }
  claim every neighbor in found {
    @search.reaches(@tree.points[neighbor.site].minus(@tree.points[site]))
  }

  claim @overfills_no_octant(found, @tree.points[site])

  found.clear()
  query = @query(site, schedule)
  if @octant_limit is some(limit) {
    var policy = NearestByOctant { limit }
    @search_node(root, query, schedule, edit policy, edit found)
  } else {
    var policy = Nearest {}
    @search_node(root, query, schedule, edit policy, edit found)
  }
}

// Decides which of the sites in reach one search keeps. Each policy gets its own copy of the
// search's code, so one that has no limit for octants pays nothing for them.
trait Policy {
  max_per_octant(self) -> Int?

  // False if the policy would keep none of the sites in this node, which is this far away.
  may_want(self, node: Size, center: Point, squared_gap: F64) -> Bool
  offer(edit self, finder: Finder, neighbor: Neighbor, center: Point, edit found: List<Neighbor>)
}

// Keeps the nearest sites, in whatever direction they lie.
type Nearest {}

Nearest is Policy {
  fn max_per_octant(self) -> Int? { none }
  fn may_want(self, _node: Size, _center: Point, _squared_gap: F64) -> Bool { true }
  fn offer(
    edit self,
    finder: Finder,
    neighbor: Neighbor,
    _center: Point,
    edit found: List<Neighbor>,
  ) {
    finder.insert(neighbor, edit found)
  }
}

fn Finder.search_node(
  self,
  index: Size,
  query: Query,
  schedule: Schedule,
  edit policy: any Policy,
  edit found: List<Neighbor>,
) {
  require root <= index < @tree.nodes.size
  proved require policy.max_per_octant() == @max_per_octant()
  proved require found.size <= @search.max_neighbors and @overfills_no_octant(found, query.center)
  proved require every neighbor in found { @admits(query, schedule, neighbor) }
  claim policy.max_per_octant() == @max_per_octant()
  claim found.size <= @search.max_neighbors and @overfills_no_octant(found, query.center)
  claim every neighbor in found { @admits(query, schedule, neighbor) }
  decreases @tree.nodes.size - index

  node = @tree.nodes[index]
  if node.is_leaf() {
    @scan_leaf(node, query, schedule, edit policy, edit found)
    return
  }

  // The nearer child goes first, since what it holds often rules out the other.
  gaps = [
    @tree.nodes[2 * index].bounds.squared_gap(query.bounds),
    @tree.nodes[2 * index + 1].bounds.squared_gap(query.bounds),
  ]
  nearer = Int(gaps[1] < gaps[0])
  for side in [nearer, 1 - nearer] {
    child = 2 * index + side
    if schedule.first_turns[child] < query.turn
        and gaps[side] <= @cutoff(found)
        and policy.may_want(child, query.center, gaps[side]) {
      // allow(deep-input): each level of the tree halves the number of sites.
      @search_node(child, query, schedule, edit policy, edit found)
    }
  }
}

// Offers each of the leaf's sites that's known and in reach.
inline fn Finder.scan_leaf(
  self,
  leaf: Node,
  query: Query,
  schedule: Schedule,
  edit policy: any Policy,
  edit found: List<Neighbor>,
) {
  proved require policy.max_per_octant() == @max_per_octant()
  proved require found.size <= @search.max_neighbors and @overfills_no_octant(found, query.center)
  proved require every neighbor in found { @admits(query, schedule, neighbor) }
  claim policy.max_per_octant() == @max_per_octant()
  claim found.size <= @search.max_neighbors and @overfills_no_octant(found, query.center)
  claim every neighbor in found { @admits(query, schedule, neighbor) }

  for entry in @tree.entries[leaf.start..leaf.end] {
    if schedule.turns[entry.site] >= query.turn { continue }
    offset = entry.point.minus(query.center)
    if @metric.lower_bound(offset) > @cutoff(found) { continue }

    neighbor = Neighbor { site: entry.site, squared_distance: @metric.squared_distance(offset) }
    if neighbor.squared_distance <= @metric.edge {
      policy.offer(self, neighbor, query.center, edit found)
    }
  }
}

// Returns the squared distance beyond which a site can't join those that were found.
fn Finder.cutoff(self, found: [Neighbor]) -> F64 {
  if found.size < @search.max_neighbors {
    @metric.edge.rounded
  } else {
    found[found.size - 1].squared_distance.rounded
  }
}

// Inserts a neighbor in order, and drops the farthest if that makes too many.
fn Finder.insert(self, neighbor: Neighbor, edit found: List<Neighbor>) {
  claim found.size <= max((old found).size, @search.max_neighbors)
  claim every kept in found {
    identical(kept, neighbor) or any earlier in old found { identical(kept, earlier) }
  }

  claim every center: Point {
    every octant in 0..octant_count {
      @count_in(found, center, octant)
        <= @count_in(old found, center, octant) + Int(@is_in_octant(neighbor.site, center, octant))
    }
  }

  var at = found.size
  found.push(neighbor)
  while at > 0 and neighbor.is_before(found[at - 1]) {
    invariant every center: Point {
      every octant in 0..octant_count {
        @count_in(found, center, octant)
          == @count_in(old found, center, octant)
            + Int(@is_in_octant(found[at].site, center, octant))
      }
    }

    found[at] = found[at - 1]
    at -= 1
  }

  found[at] = neighbor
  if found.size > @search.max_neighbors { _ = found.pop() }
}
