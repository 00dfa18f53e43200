// Fits sites to their neighbors: finds those that are known by each site's turn, and weighs them.

import ./geometry { Point }
import ./kriging { Kriging }
import ./neighbors { Finder, Neighbor, Schedule }
import ./octants { octant_count }
import ./scores { Fit }
import ./variogram { Variogram }

// True if the fit is this site's, and the search allows its neighbors, which all have earlier
// turns.
pub spec fn is_fit_for(fit: Fit, site: Size, finder: Finder, schedule: Schedule) -> Bool {
  turns = schedule.turns
  fit.site == site
    and obeys_search_and_octants(fit, finder)
    and site < turns.size
    and every (neighbor, _) in fit.weights {
      neighbor < turns.size and turns[neighbor] < turns[site]
    }
}

pub spec fn obeys_search_and_octants(fit: Fit, finder: Finder) -> Bool {
  points = finder.points()
  fit.site < points.size
    and fit.weights.size <= finder.search.max_neighbors
    and every (neighbor, _) in fit.weights {
      neighbor < points.size and finder.search.reaches(points[neighbor].minus(points[fit.site]))
    }
    and overfills_no_octant(fit, finder, points[fit.site])
}

spec fn overfills_no_octant(fit: Fit, finder: Finder, center: Point) -> Bool {
  opaque

  most = finder.max_per_octant() else return true
  every octant in 0..octant_count {
    fit.weights.count(((neighbor, _)) => finder.is_in_octant(neighbor, center, octant)) <= most
  }
}

// Sets `fits[i]` for each `sites[i]`. A fit depends on where the neighbors are and not on their
// values, so this goes region by region. Following the path would miss the cache at every step.
pub fn fit_all(
  sites: [Size],
  variogram: Variogram,
  finder: Finder,
  schedule: Schedule,
  edit fits: List<Fit>,
) {
  claim fits.size == max((old fits).size, sites.size)
  claim every step, site in sites { is_fit_for(fits[step], site, finder, schedule) }

  var by_region = List.filled_by(sites.size, step => step)
  by_region.sort_by_int(step => finder.region_of(sites[step]))
  fits.grow_to(sites.size, Fit {})

  var scratch = Scratch { kriging: Kriging.new(variogram) }
  for done, step in by_region {
    invariant every earlier in by_region[..done] {
      0 <= earlier < sites.size and is_fit_for(fits[earlier], sites[earlier], finder, schedule)
    }

    fit_site(sites[step], finder, schedule, edit scratch, edit fits[step])
  }
}

// Space that's kept from one site to the next, so that a fit allocates nothing.
type Scratch { kriging: Kriging, neighbors: List<Neighbor> = [], offsets: List<Point> = [] }

fn fit_site(site: Size, finder: Finder, schedule: Schedule, edit scratch: Scratch, edit fit: Fit) {
  claim is_fit_for(fit, site, finder, schedule)

  points = finder.points()
  finder.find(site, schedule, edit scratch.neighbors)
  scratch.offsets.clear()
  for neighbor in scratch.neighbors {
    scratch.offsets.push(points[neighbor.site].minus(points[site]))
  }

  scratch.kriging.fit(scratch.offsets)

  fit.site = site
  fit.spread = scratch.kriging.spread
  fit.weights.clear()
  for i, neighbor in scratch.neighbors {
    invariant fit.weights.size == i
    invariant every octant in 0..octant_count {
      fit.weights.count(((other, _)) => finder.is_in_octant(other, points[site], octant))
        == finder.count_in(scratch.neighbors[..i], points[site], octant)
    }

    fit.weights.push((neighbor.site, scratch.kriging.weights[i]))
  }
}
