import ./geometry { Point }
import ./sites { Measurement }

test "a path skips measured locations and repeated ones" {
  targets = [0.0, 1.0, 2.0, 1.0, 3.0].map(x => Point { x })
  sites = Sites.new([Measurement { at: Point { x: 2.0 }, value: 9.0 }], targets)
  expect path_through(sites, [4, 3, 2, 1, 0]) == [4, 3, 0]
  expect turns_along(sites, [4, 3, 0]) == [-1, 2, 1, 0]
}

test "an order has to list every target once" {
  normals: List<F64> = [0.0, 0.0, 0.0]
  expect RandomNumbers { order: [2, 0, 1], normals }.suits(3)

  wrong: List<List<Int>> = [[0, 1], [0, 1, 1], [0, 1, 3], [-1, 0, 1], [0, 1, 2, 0]]
  expect not RandomNumbers { order: each(wrong), normals }.suits(3)
}

test "every target needs one usable normal number" {
  wrong: List<List<F64>> = [[0.5], [0.5, 0.5, 0.5], [0.5, F64.nan()]]
  expect not RandomNumbers { order: [0, 1], normals: each(wrong) }.suits(2)
}

test "generated orders are equally likely" {
  var rng = random.new(1), counts = Map<List<Int>, Int>()
  for _ in 0..1200 {
    order = random_order(3, edit rng)
    expect order.sorted() == [0, 1, 2]
    counts.increment(order)
  }

  // Each count has a mean of 200 and a standard deviation of 13.
  expect counts.size == 6 and counts.all((_, count) => 150 < count < 250)
}
