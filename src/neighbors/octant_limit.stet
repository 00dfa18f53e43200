// Limits how many neighbors come from each octant.

part of neighbors

// The most neighbors that one octant may give. The tree's own boxes are in the search's frame, so
// `extents` has another for each node, along x, y and z as the octants are.
type OctantLimit { most: Int, extents: List<Bounds> }
  claim @most >= 1

pub spec fn Finder.max_per_octant(self) -> Int? { @octant_limit?.most }

pub fn Finder.with_max_per_octant(take self, most: Int) -> Finder fails OctantRefusal {
  if most < 1 { fail :bad_max_per_octant }

  extents = @tree.extents()
  Finder { ..self, octant_limit: OctantLimit { most, extents } }
}

pub fn Finder.is_in_octant(self, site: Size, center: Point, octant: Int) -> Bool {
  @tree.points.get(site) is some(point) and octant_of(point.minus(center)) == octant
}

pub spec fn Finder.count_in(self, found: [Neighbor], center: Point, octant: Int) -> Int {
  found.count(each => @is_in_octant(each.site, center, octant))
}

spec fn Finder.overfills_no_octant(self, found: [Neighbor], center: Point) -> Bool {
  most = @max_per_octant() else return true
  every octant in 0..octant_count { @count_in(found, center, octant) <= most }
}

// Keeps the nearest sites in each octant, up to the limit. `cutoffs` has, for each octant, the
// squared distance beyond which it has no room.
type NearestByOctant {
  limit: read OctantLimit,
  cutoffs: [F64; octant_count] = [F64.infinity(); octant_count],
}

NearestByOctant is Policy {
  fn max_per_octant(self) -> Int? { @limit.most }

  fn may_want(self, node: Size, center: Point, squared_gap: F64) -> Bool {
    has_room_in(@limit.extents[node], center, squared_gap, @cutoffs)
  }

  // If the neighbor's octant is full, it can only replace a farther one there.
  fn offer(
    edit self,
    finder: Finder,
    neighbor: Neighbor,
    center: Point,
    edit found: List<Neighbor>,
  ) {
    claim if finder.max_per_octant() == old @limit.most
        and finder.overfills_no_octant(old found, center) {
      finder.overfills_no_octant(found, center)
    }

    claim found.size <= max((old found).size, finder.search.max_neighbors)
    claim every kept in found {
      identical(kept, neighbor) or any earlier in old found { identical(kept, earlier) }
    }

    octant = octant_of(finder.tree.points[neighbor.site].minus(center))
    if finder.farthest_if_full(octant, center, @limit.most, found) is some(at) {
      if not neighbor.is_before(found[at]) { return }
      found.remove(at)
    }

    finder.insert(neighbor, edit found)
    if finder.farthest_if_full(octant, center, @limit.most, found) is some(at) {
      @cutoffs[octant] = found[at].squared_distance.rounded
    }
  }
}

// Returns where the octant's farthest neighbor is, unless it has fewer than `most`.
fn Finder.farthest_if_full(
  self,
  octant: Octant,
  center: Point,
  most: Int,
  found: [Neighbor],
) -> Int? {
  if found.count(each => @is_in_octant(each.site, center, octant)) < most { return none }

  found.find_last_where(each => @is_in_octant(each.site, center, octant))
}
