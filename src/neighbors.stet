// Finds the known sites that are nearest to a site, within the search limits.

import ./geometry { Ellipsoid, Frame, Point, squared_distance }
import ./kd_tree { KdTree, root }
import ./refusal { Refusal }

// A value is drawn from the nearest `max_neighbors` known values that are in the ellipsoid around
// it, or on its edge. Nearness is relative to the ellipsoid's radius in that direction.
pub data Search { within: Ellipsoid, max_neighbors: Int = 24 }

// True if `point` is in the search's ellipsoid around `center`.
pub spec fn Search.reaches(self, center: Point, point: Point) -> Bool {
  frame = Frame.new(@within)
  squared_distance(frame.place(center), frame.place(point)) <= @within.major * @within.major
}

// What a search needs that's the same for every surface.
pub type Finder { tree: KdTree, squared_radius: F64, max_neighbors: Int } where max_neighbors >= 1

pub fn Finder.new(points: [Point], search: Search) -> Finder fails Refusal {
  if search.max_neighbors < 1 or not search.within.is_usable() { fail :bad_search }

  frame = Frame.new(search.within)
  Finder {
    tree: KdTree.new(points.map(point => frame.place(point))),
    squared_radius: search.within.major * search.within.major,
    max_neighbors: search.max_neighbors,
  }
}

// The sites that have a value so far, and the tree's nodes that hold any of them.
pub type Known { pub readonly sites: List<Bool>, nodes: List<Bool> }

pub fn Finder.nothing_known(self) -> Known {
  Known {
    sites: List.filled(@tree.places.size, false),
    nodes: List.filled(@tree.nodes.size, false),
  }
}

pub fn Finder.mark_known(self, site: Size, edit known: Known) {
  known.sites[site] = true
  var index = @tree.leaf_of_site[site]
  while index >= root and not known.nodes[index] {
    known.nodes[index] = true
    index /= 2
  }
}

pub data Neighbor { site: Size, squared_distance: F64 }

// A tie goes to the lower site, so to a measurement before a drawn value.
fn Neighbor.is_before(self, other: Neighbor) -> Bool {
  @squared_distance < other.squared_distance
    or (@squared_distance == other.squared_distance and @site < other.site)
}

// Replaces `found` with the site's neighbors, nearest first.
pub fn Finder.find(self, site: Size, known: Known, edit found: List<Neighbor>) {
  found.clear()
  @search_node(root, @tree.places[site], known, edit found)
}

fn Finder.search_node(self, index: Size, center: Point, known: Known, edit found: List<Neighbor>) {
  node = @tree.nodes[index]
  if node.is_leaf() {
    for entry in @tree.entries[node.start..node.end] {
      distance = squared_distance(center, entry.place)
      if known.sites[entry.site] & (distance <= @cutoff(found)) {
        @offer(Neighbor { site: entry.site, squared_distance: distance }, edit found)
      }
    }

    return
  }

  // The nearer child goes first, since what it holds often rules out the other.
  gaps = [
    @tree.nodes[2 * index].squared_gap(center),
    @tree.nodes[2 * index + 1].squared_gap(center),
  ]
  nearer = Int(gaps[1] < gaps[0])
  for side in [nearer, 1 - nearer] {
    child = 2 * index + side
    if known.nodes[child] and gaps[side] <= @cutoff(found) {
      @search_node(child, center, known, edit found)
    }
  }
}

// Returns the squared distance beyond which a site can't join those that were found.
fn Finder.cutoff(self, found: [Neighbor]) -> F64 {
  if found.size < @max_neighbors { @squared_radius } else { found[found.size - 1].squared_distance }
}

// Inserts a neighbor in order, and drops the farthest if that makes too many.
fn Finder.offer(self, neighbor: Neighbor, edit found: List<Neighbor>) {
  var at = found.size
  found.push(neighbor)
  while at > 0 and neighbor.is_before(found[at - 1]) {
    found[at] = found[at - 1]
    at -= 1
  }

  found[at] = neighbor
  if found.size > @max_neighbors { _ = found.pop() }
}
