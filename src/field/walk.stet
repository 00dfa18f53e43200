// Walks a path through the field's targets, and draws a score at each step.

part of field

// A path is walked in this many legs. Longer ones make better use of the cache, but need more
// memory.
const leg_count = 16

// Draws the site of each target on the path in turn.
fn Field.walk(self, path: [Int], normals: [F64], count: Size, hidden: [List<F64>]) -> Scores {
  proved require visits_each_site_once(@sites, path) and hidden.size == @limit_scores.size
  claim result.count == count and @has_walked(path, normals, hidden, result)

  schedule = @finder.schedule(turns_along(@sites, path))
  var scores = Scores.new(@sites.points.size, @measured_scores, count, hidden)
  var fits = List<Fit>(), start = 0
  while start < path.size {
    // Each leg starts where the last one ended.
    invariant 0 <= start <= path.size
    invariant scores.count == count and @has_walked(path[..start], normals, hidden, scores)
    decreases path.size - start

    leg = path[start..].first_items(path.size / leg_count + 1)
    fit_all(leg.map(target => @sites.of_target[target]), @variogram, @finder, schedule, edit fits)
    for step, target in leg {
      invariant scores.count == count and @has_walked(path[..start + step], normals, hidden, scores)

      prove is_fit_for(fits[step], @sites.of_target[target], @finder, schedule)
      proof earlier_turns_are_known(@sites, path, schedule.turns, start + step)
      scores.draw(fits[step], normals.chunk(target, count))
    }

    start += leg.size
  }

  scores
}

// True if the scores came from the readings and from one draw for each of these steps.
spec fn Field.has_walked(
  self,
  steps: [Int],
  normals: [F64],
  hidden: [List<F64>],
  scores: Scores,
) -> Bool {
  scores.is_known.size == @sites.points.size
    and every site, is_known in scores.is_known { is_known == is_known_after(@sites, steps, site) }
    and every site, score in @measured_scores {
      every surface in 0..scores.count { identical(scores.score(site, surface), score) }
    }
    and every position, run in hidden {
      run.size == scores.count and every surface, score in run {
        identical(scores.score(@measured_scores.size + position, surface), score)
      }
    }
    and scores.draws.size == steps.size
    and every step, draw in scores.draws {
      @is_draw_for(draw, steps[step], normals, scores.count)
        and every (neighbor, _) in draw.fit.weights {
          is_known_after(@sites, steps[..step], neighbor)
        }
    }
}

// True if the draw had the target's own fit and its own normal numbers.
spec fn Field.is_draw_for(self, draw: Draw, target: Int, normals: [F64], count: Int) -> Bool {
  0 <= target < @sites.of_target.size
    and draw.fit.site == @sites.of_target[target]
    and obeys_search_and_octants(draw.fit, @finder)
    and 0 <= target * count <= target * count + count <= normals.size
    and identical(draw.normals, normals[target * count..target * count + count])
}
