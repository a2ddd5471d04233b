// A slow and obvious reading of the spec, for the other tests to compare with. It works on the
// map's symbols, and calls none of the program's code.

import random

pub type Spot = (Int, Int)  // A row and a column.

// Returns the spots that have any of these symbols.
pub fn spots(map: Str, symbols: Str) -> List<Spot> {
  var found = List<Spot>()
  for row, line in map.lines() {
    for column, symbol in line.bytes {
      if symbols.bytes.has(symbol) { found.push((row + 1, column + 1)) }
    }
  }

  found
}

pub fn walkable(map: Str) -> List<Spot> { spots(map, ".waAbBxX") }
pub fn water(map: Str) -> List<Spot> { spots(map, "wABX") }
pub fn old_paddock(map: Str) -> List<Spot> { spots(map, "aAxX") }
pub fn new_paddock(map: Str) -> List<Spot> { spots(map, "bBxX") }

fn apart(a: Spot, b: Spot) -> Int { (a.0 - b.0).abs() + (a.1 - b.1).abs() }

fn with_neighbors(ground: [Spot], reached: [Spot]) -> List<Spot> {
  ground.filter(spot => reached.any(near => apart(near, spot) <= 1))
}

// Returns where an animal at `start` can walk, without leaving the boundary.
pub fn range(map: Str, boundary: [Spot], start: Spot) -> List<Spot> {
  ground = walkable(map).filter(spot => boundary.has(spot))
  var reached = ground.filter(spot => spot == start)
  loop {
    grown = with_neighbors(ground, reached)
    if grown.size == reached.size { return reached }
    reached = grown
  }
}

// Whether two animals with these ranges can meet at a water point.
pub fn share_water(map: Str, a: [Spot], b: [Spot]) -> Bool {
  water(map).any(spot => a.has(spot) and b.has(spot))
}

fn can_keep_herd(map: Str, paddock: [Spot]) -> Bool {
  ranges = paddock.map(spot => range(map, paddock, spot))
  paddock.size > 0 and ranges.all(a => a.size == paddock.size and share_water(map, a, a))
}

pub fn can_move(map: Str) -> Bool {
  can_keep_herd(map, old_paddock(map))
    and can_keep_herd(map, new_paddock(map))
    and range(map, walkable(map), old_paddock(map)[0]).has(new_paddock(map)[0])
}

// The fewest cells that an animal has to cross between the paddocks, which have to be joined.
pub fn cells_between(map: Str) -> Int {
  var reached = old_paddock(map), steps = 0
  while not new_paddock(map).any(spot => reached.has(spot)) {
    reached = with_neighbors(walkable(map), reached)
    steps += 1
  }

  max(steps - 1, 0)
}

// The fewest steps over this ground from one of the starts, for each spot that can be reached.
pub fn steps_from(ground: [Spot], starts: [Spot]) -> Map<Spot, Int> {
  var found = Map<Spot, Int>(), edge = ground.filter(spot => starts.has(spot)), steps = 0
  while edge.size > 0 {
    for spot in edge { found[spot] = steps }
    edge = with_neighbors(ground.filter(spot => not found.has(spot)), edge)
    steps += 1
  }

  found
}

// Each spot's walk to water inside the boundary.
pub fn walks(map: Str, boundary: [Spot]) -> Map<Spot, Int> { steps_from(boundary, water(map)) }

// The fewest steps between two water points, for each pair that's joined.
pub type Gaps = Map<(Spot, Spot), Int>

pub fn gaps(map: Str) -> Gaps {
  var found = Gaps()
  points = water(map)
  for from in points {
    for to, steps in steps_from(walkable(map), [from]) {
      if points.has(to) { found[(from, to)] = steps }
    }
  }

  found
}

// The fewest steps to each water point from one of the starts, with no stretch over `max_stretch`.
pub fn hops_from(between: Gaps, starts: [Spot], max_stretch: Int) -> Map<Spot, Int> {
  var fewest = Map.of(starts, spot => (spot, 0))
  loop {
    before = copy fewest
    for (from, to), steps in between {
      if steps <= max_stretch and fewest.get(from) is some(so_far) {
        fewest[to] = min(fewest.get(to) else so_far + steps, so_far + steps)
      }
    }

    if fewest == before { return fewest }
  }
}

// The fewest steps from the old paddock's water to the new one's, with no stretch over
// `max_stretch`.
pub fn route_steps(map: Str, between: Gaps, max_stretch: Int) -> Int? {
  fewest = hops_from(between, spots(map, "AX"), max_stretch)
  spots(map, "BX").filter_map(spot => fewest.get(spot)).min()
}

// The longest stretch of the wettest route. The paddocks have to be joined.
pub fn driest_steps(map: Str, between: Gaps) -> Int {
  var max_stretch = 0
  while route_steps(map, between, max_stretch) is none { max_stretch += 1 }
  max_stretch
}

pub fn longest_walk(map: Str, boundary: [Spot]) -> Int {
  walks(map, boundary).values().max() else panic("the boundary has water")
}

// The smallest limit that allows a move that can be made without one.
pub fn smallest_limit(map: Str) -> Int {
  between = gaps(map)
  var limit = max(longest_walk(map, old_paddock(map)), longest_walk(map, new_paddock(map)))
  while limit < 1 or route_steps(map, between, 2 * limit + 1) is none { limit += 1 }
  limit
}

pub fn lane(map: Str, path: [Spot], margin: Int) -> List<Spot> {
  walkable(map).filter(spot => path.any(near => apart(near, spot) <= margin))
}

// The boundaries of the legs along a route from water to water.
pub fn legs(map: Str, route: [Spot], limit: Int, margin: Int) -> List<List<Spot>> {
  var found = List<List<Spot>>(), rest = copy route
  while rest.size > 1 {
    var end = 5
    while end + 5 < rest.size and not water(map).has(rest[end]) { end += 1 }
    if end + 5 >= rest.size { end = rest.size - 1 }

    var ground = lane(map, rest[..=end], margin)
    if found.is_empty() { ground += old_paddock(map) }
    if end == rest.size - 1 { ground += new_paddock(map) }
    near = walks(map, ground).filter((_, steps) => steps <= limit).keys()
    found.push(range(map, near, rest[0]))
    rest = copy rest[end..]
  }

  found
}

// The boundaries of the legs along the cells between the paddocks, when there's no limit.
pub fn legs_between(map: Str, route: [Spot], margin: Int) -> List<List<Spot>> {
  var found = List<List<Spot>>(), ground = old_paddock(map), steps = 0
  for index, spot in route {
    ground += lane(map, [spot], margin)
    steps += 1
    if steps < 5 or route.size - index < 5 { continue }

    (row, column) = spot
    choices = [
      spot,
      route[index + 1],
      route[index - 1],
      (row - 1, column),
      (row + 1, column),
      (row, column - 1),
      (row, column + 1),
    ]
    trough = choices.first_where(choice => water(map).has(choice)) else continue
    found.push(range(map, ground + [trough], spot))
    ground = lane(map, [spot], margin) + [trough]
    steps = 0
  }

  found + [range(map, ground + new_paddock(map), new_paddock(map)[0])]
}

// Makes a map with scattered rocks and water, and two paddocks that may touch or overlap.
pub fn random_map(seed: Int) -> Text {
  var rng = random.new(seed), map = ""
  rows = rng.between(1, 6)
  columns = rng.between(1, 24)
  from = (rng.below(rows), rng.below(columns))
  to = (rng.below(rows), rng.below(columns))
  for row in 0..rows {
    for column in 0..columns {
      is_old = (row - from.0).abs() <= 1 and (column - from.1).abs() <= 1
      is_new = (row - to.0).abs() <= 1 and (column - to.1).abs() <= 1
      symbols = if is_old and is_new {
        "xX"
      } else if is_old {
        "aA"
      } else if is_new {
        "bB"
      } else {
        ".w"
      }

      is_water = rng.chance(if is_old or is_new { 0.3 } else { 0.1 })
      map.add(if rng.chance(0.15) { "#" } else if is_water { symbols[1..] } else { symbols[..1] })
    }

    map.add("\n")
  }

  map
}

// Makes a map with a small paddock at each end, so that a move passes several water points.
pub fn random_trek(seed: Int) -> Text {
  var rng = random.new(seed), map = ""
  columns = rng.between(8, 22)
  for (left, right) in [("a.", ".b"), ("Aa", ".b"), ("a.", ".B"), ("..", "bb"), ("..", "..")] {
    map.add(left)
    for _ in 0..columns {
      map.add(if rng.chance(0.2) { "#" } else if rng.chance(0.1) { "w" } else { "." })
    }

    map.add("{right}\n")
  }

  map
}

// Makes a map with a winding stream that stops short, so that a route has many places to leave it.
// Each paddock has two water points.
pub fn random_stream(seed: Int) -> Text {
  var rng = random.new(seed), map = "AaaA............\n", stream = rng.below(6)
  stream_rows = rng.between(3, 12)
  for row in 0..12 {
    stream += rng.between(-1, 2)
    for column in 0..16 {
      is_water = (row < stream_rows and column == stream) or rng.chance(0.02)
      map.add(if is_water { "w" } else if rng.chance(0.2) { "#" } else { "." })
    }

    map.add("\n")
  }

  map + "............BbbB\n"
}
