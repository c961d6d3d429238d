import random
import ./camp { Camp }
import ./drip { Span }
import ./layout { Laid, Layout, Pose }

// Each cover has its pieces on each of a few runs, and the first cover is the innermost.
fn runs_of(covers: [List<(Int, Int, Int)>], order: [Int]) -> List<Run> {
  var runs = List.filled(3, Run { spans: [] })
  for layer, cover in order {
    for (index, from, to) in covers[cover] { runs[index].spans.push(Span { layer, from, to }) }
  }

  runs
}

fn is_dry(covers: [List<(Int, Int, Int)>], order: [Int]) -> Bool {
  runs_of(covers, order).all(run => drip.is_shed(drip.trace(run)))
}

fn advised(covers: [List<(Int, Int, Int)>], order: [Int]) -> List<Int>? {
  runs = runs_of(covers, order)
  restack = try best_restack(List.filled_by(run_count, index => runs[index % 3]), order.size)
  moved(order, restack.from, restack.to)
}

fn moved(order: [Int], from: Int, to: Int) -> List<Int> {
  rest = order.filter(cover => cover != order[from])
  rest[..to] + [order[from]] + rest[to..]
}

fn every_order(covers: [Int]) -> List<List<Int>> {
  if covers.is_empty() { return [[]] }
  covers.flat_map(first => {
    every_order(covers.filter(cover => cover != first)).map(rest => rest + [first])
  })
}

// Every run is covered, by pieces that overlap and that belong to any of five covers.
fn patchwork(seed: Int) -> List<List<(Int, Int, Int)>> {
  var rng = random.new(seed), covers = List.filled(5, List<(Int, Int, Int)>())
  for index in 0..3 {
    for third in 0..3 {
      for _ in 0..=rng.below(2) {
        from = max(40 * third - 20 * rng.below(2), 0)
        covers[rng.below(5)].push((index, from, min(40 * third + 40 + 20 * rng.below(2), 120)))
      }
    }
  }

  covers
}

test "the search agrees with a shower on every order, and takes fewer moves than there are covers" {
  set_time_limit(120s)
  covers = patchwork(each(0..80))
  var order: List<Int> = [0, 1, 2, 3, 4]
  dry_orders = every_order(order).filter(other => is_dry(covers, other))
  expect (advised(covers, order) is none) == dry_orders.is_empty()
  if dry_orders.is_empty() { return }
  for _ in 0..4 {
    if dry_orders.has(order) { break }
    is_one_away = [0, 1, 2, 3, 4].any(from => {
      [0, 1, 2, 3, 4].any(to => dry_orders.has(moved(order, from, to)))
    })

    order = advised(covers, order) else panic("there's a dry order")
    expect dry_orders.has(order) == is_one_away
  }

  expect dry_orders.has(order)
}

test "three covers that each have to go over the next have no dry order" {
  covers: List<List<(Int, Int, Int)>> = [
    [(0, 0, 70), (2, 50, 120)],
    [(1, 0, 70), (0, 50, 120)],
    [(2, 0, 70), (1, 50, 120)],
  ]
  expect advised(covers, [0, 1, 2]) is none
}

test "a cover can't take water both to a patch and from it" {
  whole = [(1, 0, 120), (2, 0, 120)]
  expect advised([whole + [(0, 0, 50), (0, 60, 120)], [(0, 40, 70)]], [0, 1]) is none
}

// This tent was bred to be slow. A browser gets through about ten findings in a millisecond.
test "ten covers whose only fault is deep inside are given up on quickly" {
  rows: List<(Int, cone.Bearing, layout.Depth, layout.Turn)> = [
    (4, 1158, 319, 115), (8, 1581, 325, 221), (2, 384, 314, 70), (0, 1528, 296, 101),
    (1, 32, 306, 177), (5, 1503, 289, 112), (9, 1363, 183, 48), (3, 792, 336, 106),
    (7, 1047, 133, 33), (6, 220, 155, 344),
  ]

  runs = Camp.polar_night.kit().runs(Layout.of(rows.map(((cover, bearing, depth, turn)) => Laid {
    cover,
    pose: Pose { bearing, depth, turn },
  })))

  var known = Known()
  expect not can_finish(runs, Stage.first(10), edit known)
  expect 0 < known.values().sum(findings => findings.size) < 1000
}
