// A balanced k-d tree of every site. It's built once, so no order of visits can unbalance it.

import sorted
import ./geometry { Point, squared_distance }

const max_leaf_size = 16

pub const root = 1

pub data Entry { site: Size, place: Point }

// The smallest box around the entries from `start` up to `end`.
pub data Node { low: Point, high: Point, start: Size, end: Size }

pub fn Node.is_leaf(self) -> Bool { @end - @start <= max_leaf_size }

// Even with rounding, no entry in the box is nearer to `point` than this.
pub fn Node.squared_gap(self, point: Point) -> F64 {
  squared_distance(point, highest(@low, lowest(point, @high)))
}

// The children of node n are 2n and 2n + 1.
pub type KdTree {
  pub readonly places: List<Point>,
  pub readonly entries: List<Entry>,
  pub readonly nodes: List<Node>,
  pub readonly leaf_of_site: List<Size>,
}
  claim every entry in @entries {
    entry.site < @places.size and identical(entry.place, @places[entry.site])
  }

pub fn KdTree.new(take places: List<Point>) -> KdTree {
  claim identical(result.places, old places)

  var sites = List<Size>.filled_by(places.size, site => site), nodes = List<Node>()
  split(places, edit sites, 0, root, edit nodes)

  var leaf_of_site = List<Size>.filled(places.size, root)
  for index, node in nodes {
    if not node.is_leaf() { continue }
    for site in sites[node.start..node.end] { leaf_of_site[site] = index }
  }

  entries = sites.map(site => Entry { site, place: places[site] })
  KdTree { places, entries, nodes, leaf_of_site }
}

// Makes node `index` and those below it. `start` is where these sites are in the whole list.
fn split(places: [Point], edit sites: [Size], start: Size, index: Size, edit nodes: List<Node>) {
  decreases sites.size

  node = enclose(places, sites, start)
  nodes.grow_to(index + 1, enclose(places, [], 0))
  nodes[index] = node
  if sites.size <= max_leaf_size { return }

  middle = sites.size / 2
  axis = node.longest_axis()
  sorted.select_nth(edit sites, middle, (a, b) => along(axis, places[a]) < along(axis, places[b]))
  split(places, edit sites[..middle], start, 2 * index, edit nodes)
  split(places, edit sites[middle..], start + middle, 2 * index + 1, edit nodes)
}

fn enclose(places: [Point], sites: [Size], start: Size) -> Node {
  far = F64.infinity()
  var low = Point { x: far, y: far, z: far }, high = Point { x: -far, y: -far, z: -far }
  for site in sites {
    low = lowest(low, places[site])
    high = highest(high, places[site])
  }

  Node { low, high, start, end: start + sites.size }
}

type Axis = x | y | z

fn Node.longest_axis(self) -> Axis {
  sides = @high.minus(@low)
  if sides.x >= max(sides.y, sides.z) { :x } else if sides.y >= sides.z { :y } else { :z }
}

fn along(axis: Axis, point: Point) -> F64 {
  match axis {
    :x => point.x
    :y => point.y
    :z => point.z
  }
}

fn lowest(a: Point, b: Point) -> Point {
  Point { x: lower(a.x, b.x), y: lower(a.y, b.y), z: lower(a.z, b.z) }
}

fn highest(a: Point, b: Point) -> Point {
  Point { x: higher(a.x, b.x), y: higher(a.y, b.y), z: higher(a.z, b.z) }
}

// Each of these is one instruction, where `min` and `max` take several to allow for NaNs.
fn lower(a: F64, b: F64) -> F64 {
  if a < b { a } else { b }
}

fn higher(a: F64, b: F64) -> F64 {
  if a > b { a } else { b }
}
