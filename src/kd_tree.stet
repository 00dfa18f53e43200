// A balanced k-d tree of every site. It's built once, so no order of visits can unbalance it.
// Its boxes are in the search's frame, so that they suit a long, thin search at any angle.

import sorted
import ./geometry { Frame, Point }

const max_leaf_size = 16

pub const root = 1

pub data Entry { site: Size, point: Point }

pub data Bounds { low: Point, high: Point }

// A box around the point's place in the frame, with room for rounding.
pub fn Bounds.around(point: Point, frame: Frame) -> Bounds {
  (place, margin) = (frame.place(point), frame.rounding_margin(point))
  Bounds { low: place.minus(margin), high: place.plus(margin) }
}

fn Bounds.empty() -> Bounds {
  far = F64.infinity()
  Bounds { low: Point { x: far, y: far, z: far }, high: Point { x: -far, y: -far, z: -far } }
}

fn Bounds.include(edit self, other: Bounds) {
  @low = lowest(@low, other.low)
  @high = highest(@high, other.high)
}

// Even with rounding, no offset between points in the two boxes is shorter than this in the frame.
pub fn Bounds.squared_gap(self, other: Bounds) -> F64 {
  gaps = highest(@low.minus(other.high), other.low.minus(@high))
  highest(gaps, Point { x: 0.0 }).squared_length()
}

// A box around the entries from `start` up to `end`.
pub data Node { bounds: Bounds, start: Size, end: Size }

pub fn Node.is_leaf(self) -> Bool { @end - @start <= max_leaf_size }

// The children of node n are 2n and 2n + 1.
pub type KdTree {
  pub readonly points: List<Point>,
  pub readonly entries: List<Entry>,
  pub readonly nodes: List<Node>,
  pub readonly leaf_of_site: List<Size>,
}
  claim every entry in @entries {
    entry.site < @points.size and identical(entry.point, @points[entry.site])
  }

pub fn KdTree.new(take points: List<Point>, frame: Frame) -> KdTree {
  claim identical(result.points, old points)

  var sites = List<Size>.filled_by(points.size, site => site), nodes = List<Node>()
  split(points.map(point => frame.place(point)), edit sites, 0, root, edit nodes)

  var leaf_of_site = List<Size>.filled(points.size, root)
  for index, node in nodes {
    if not node.is_leaf() { continue }
    for site in sites[node.start..node.end] { leaf_of_site[site] = index }
  }

  entries = sites.map(site => Entry { site, point: points[site] })
  make_room_for_rounding(entries, frame, edit nodes)
  KdTree { points, entries, nodes, leaf_of_site }
}

// This comes after splitting, or a wide margin could make a flat side look like the longest.
fn make_room_for_rounding(entries: [Entry], frame: Frame, edit nodes: [Node]) {
  for index in reverse root..nodes.size {
    edit node = nodes[index]
    if node.is_leaf() {
      for entry in entries[node.start..node.end] {
        node.bounds.include(Bounds.around(entry.point, frame))
      }
    }

    if index > root { nodes[index / 2].bounds.include(nodes[index].bounds) }
  }
}

// Returns the exact box around each node's points, along x, y and z and not in the frame.
pub fn KdTree.extents(self) -> List<Bounds> {
  var extents = List.filled(@nodes.size, Bounds.empty())
  for site, point in @points {
    extents[@leaf_of_site[site]].include(Bounds { low: point, high: point })
  }

  for index in reverse root + 1..extents.size { extents[index / 2].include(extents[index]) }
  extents
}

// Makes node `index` and those below it. `start` is where these sites are in the whole list.
fn split(places: [Point], edit sites: [Size], start: Size, index: Size, edit nodes: List<Node>) {
  decreases sites.size

  node = enclose(places, sites, start)
  nodes.grow_to(index + 1, enclose(places, [], 0))
  nodes[index] = node
  if sites.size <= max_leaf_size { return }

  middle = sites.size / 2
  axis = node.bounds.longest_axis()
  sorted.select_nth(edit sites, middle, (a, b) => along(axis, places[a]) < along(axis, places[b]))
  split(places, edit sites[..middle], start, 2 * index, edit nodes)
  split(places, edit sites[middle..], start + middle, 2 * index + 1, edit nodes)
}

fn enclose(places: [Point], sites: [Size], start: Size) -> Node {
  var bounds = Bounds.empty()
  for site in sites {
    bounds.include(Bounds { low: places[site], high: places[site] })
  }

  Node { bounds, start, end: start + sites.size }
}

type Axis = x | y | z

fn Bounds.longest_axis(self) -> Axis {
  sides = @high.minus(@low)
  if sides.x >= max(sides.y, sides.z) { :x } else if sides.y >= sides.z { :y } else { :z }
}

fn along(axis: Axis, point: Point) -> F64 {
  match axis {
    :x => point.x
    :y => point.y
    :z => point.z
  }
}

fn lowest(a: Point, b: Point) -> Point {
  Point { x: lower(a.x, b.x), y: lower(a.y, b.y), z: lower(a.z, b.z) }
}

fn highest(a: Point, b: Point) -> Point {
  Point { x: higher(a.x, b.x), y: higher(a.y, b.y), z: higher(a.z, b.z) }
}

// Each of these is one instruction, where `min` and `max` take several to allow for NaNs.
fn lower(a: F64, b: F64) -> F64 {
  if a < b { a } else { b }
}

fn higher(a: F64, b: F64) -> F64 {
  if a > b { a } else { b }
}
