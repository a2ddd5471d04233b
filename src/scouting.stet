// Finds the route that a plan follows under a limit: one with the fewest steps that it allows. It's
// an A* search, in which a scout goes on from a cell only if it has less thirst than any that was
// there before.
//
// Each water point on a shore can send scouts over all the ground beside it again, so one cell may
// be visited hundreds of times. That's why a visit hashes nothing, sorts nothing and keeps nothing.
part scouting_lemmas

import ./cell_table { CellTable }
import ./distance { is_near, is_watered, is_within, near_water, shortest_walk, steps_to }
import ./grid { Cell, Walk, can_walk, is_beside, is_on_grid }
import ./plan { MaxWalk }
import ./ranch { Ranch }
import ./water_routes {
  has_route, is_end, is_joined, is_route, is_start, leads_to, max_stretch_for,
}
import ./waves { Scout, Steps, Wave, Waves }

// It's a route, and no route within the same limit has fewer steps.
spec fn is_shortest(land: Ranch, cells: [Cell], max_stretch: Int) -> Bool {
  is_route(land, cells, max_stretch) and every walk: Walk {
    if is_route(land, walk.cells, max_stretch) { cells.size <= walk.cells.size }
  }
}

// Returns a route with the fewest steps, of those that have at most 2N+1 from each water point to
// the next. It's none if there are no such routes.
pub fn shortest_within(land: Ranch, max_walk: MaxWalk) -> List<Cell>? {
  proved require is_joined(land)
  claim (result is not none) == has_route(land, max_stretch_for(max_walk))
  claim if result is some(route) { is_shortest(land, route, max_stretch_for(max_walk)) }
  claim never panics
  claim terminates

  // There's such a route just if the ground that's near water joins the two paddocks' water.
  ground = near_water(land.walkable, land.water, max_walk)
  ends = land.new_paddock.intersection(land.water)
  to_go = steps_to(ground, ends)
  proof near_ground_joins(land, ground, max_walk)
  if not land.old_paddock.any(cell => land.water.has(cell) and to_go.has(cell)) { return none }

  prove has_route(land, max_stretch_for(max_walk))
  prove every walk: Walk {
    if is_route(land, walk.cells, max_stretch_for(max_walk)) {
      every at in 0..walk.cells.size { to_go.has(walk.cells[at]) }
    }
  } by {
    route_keeps_to(land, ground, max_walk, walk.cells)
  }

  prove is_guide(land, to_go)
  scout_route(land, 2 * u64(max_walk) + 1, to_go)
}

data Place {
  to_go: Int,
  is_water: Bool,
  least_thirst: u64,  // Until a scout comes, it's `max_stretch`, which is too much to go on with.
}

// Only the first scout to reach a water point drinks there.
data Drink {
  cell: Cell,
  previous: Int?,  // Where the scout's drink before is, in the list of them.
  steps: ProofOnly<Steps>,
}

data Search { places: CellTable<Place>, drinks: List<Drink>, waiting: Waves }

// Sends out waves of scouts until one reaches the new paddock's water, and returns its route.
// `to_go` has the fewest steps that are left from each cell that a route could use.
fn scout_route(land: Ranch, max_stretch: u64, to_go: Map<Cell, Int>) -> List<Cell> {
  proved require max_stretch > 0, has_route(land, max_stretch)
  proved require is_guide(land, to_go), covers_routes(land, to_go, max_stretch)
  claim is_shortest(land, result, max_stretch)
  claim never panics
  claim terminates

  var drinks = List<Drink>()
  waiting = first_scouts(land, max_stretch, to_go, edit drinks)
  var search = Search { places: survey(land, max_stretch, to_go), drinks, waiting }
  loop {
    // Every route is still being followed, by a scout that has done at least as well.
    invariant is_under_way(land, max_stretch, to_go, search)
    decreases (room_to_improve(to_go, search.places), search.waiting.count())

    spec before = search
    wave = search.next_wave(land, max_stretch, to_go)
    spec others = search.waiting
    if wave.scouts.first() is some(scout) {
      if wave.to_go == 0 {
        return join_drinks(land, max_stretch, search.drinks, scout.drink)
      }

      send_onward(search.places, wave, edit search.waiting)
    }

    proof search_goes_on(land, max_stretch, to_go, before, search, wave, others)
  }
}

// Takes the wave with the least estimate, drops its scouts that are no improvement, and has the
// rest drink if they're at water. None may be left.
fn Search.next_wave(edit self, land: Ranch, max_stretch: u64, to_go: Map<Cell, Int>) -> Wave {
  proved require max_stretch > 0, has_route(land, max_stretch)
  proved require is_guide(land, to_go), covers_routes(land, to_go, max_stretch)
  proved require is_under_way(land, max_stretch, to_go, self)
  claim is_survey(land, max_stretch, to_go, @places) and are_drinks(land, max_stretch, @drinks)
  claim are_on_the_way(land, max_stretch, to_go, @drinks, @waiting)
  claim has_arrived(land, max_stretch, to_go, @drinks, result)
  claim is_taken_from(old @waiting, @waiting, old @places, @places, result)

  // No route has fewer steps than the wave's estimate.
  claim every walk: Walk {
    if is_route(land, walk.cells, max_stretch) { result.steps + result.to_go < walk.cells.size }
  }

  // This is why the search ends.
  claim @waiting.count() < (old @waiting).count()
  claim 0 <= room_to_improve(to_go, @places) <= room_to_improve(to_go, old @places)
  claim result.scouts.size == 0
    or room_to_improve(to_go, @places) < room_to_improve(to_go, old @places)

  proof routes_are_awaited(land, max_stretch, to_go, @places, @waiting)
  var wave = @waiting.pop() else panic("there's a route")
  prove every scout in wave.scouts {
    to_go.get(scout.cell) == wave.to_go and has_come(land, max_stretch, @drinks, wave.steps, scout)
  }

  wave.scouts = arrive(edit @places, wave.scouts)
  prove every scout in wave.scouts { to_go.get(scout.cell) == wave.to_go }
  prove if wave.scouts.first() is some(scout) {
    to_go.keys().has(scout.cell)
      and least_thirst(@places, scout.cell) < least_thirst(old @places, scout.cell)
  }

  record_drinks(land, max_stretch, edit wave, edit @drinks)
  wave
}

fn survey(land: Ranch, max_stretch: u64, to_go: Map<Cell, Int>) -> CellTable<Place> {
  proved require is_guide(land, to_go)
  claim is_survey(land, max_stretch, to_go, result)
  claim every cell: Cell { least_thirst(result, cell) >= max_stretch }

  var places = CellTable.new<Place>()
  for cell, left in to_go {
    invariant every each: Cell {
      if to_go.has(each) and not _rest.has(each) {
        places.get(each)
          == Place { to_go: to_go[each], is_water: land.water.has(each), least_thirst: max_stretch }
      } else {
        places.get(each) is none
      }
    }

    places.put(cell, Place {
      to_go: left,
      is_water: land.water.has(cell),
      least_thirst: max_stretch,
    })
  }

  places
}

// A scout sets out from each water point of the old paddock that has a way on.
fn first_scouts(
  land: Ranch,
  max_stretch: u64,
  to_go: Map<Cell, Int>,
  edit drinks: List<Drink>,
) -> Waves {
  proved require max_stretch > 0, drinks.size == 0
  claim are_drinks(land, max_stretch, drinks)
    and are_on_the_way(land, max_stretch, to_go, drinks, result)
  claim every cell: Cell {
    if is_start(land, cell) and to_go.has(cell) { is_awaited(to_go, result, cell, 0, 0) }
  }

  var waiting = Waves.new()
  for cell in land.old_paddock {
    invariant are_drinks(land, max_stretch, drinks)
    invariant are_on_the_way(land, max_stretch, to_go, drinks, waiting)
    invariant every each: Cell {
      if is_start(land, each) and to_go.has(each) and not _rest.has(each) {
        is_awaited(to_go, waiting, each, 0, 0)
      }
    }

    if land.water.has(cell) and to_go.get(cell) is some(left) {
      proof distance.take_no_steps(land.walkable, cell)
      scout = Scout { cell, thirst: 0, drink: drinks.size }
      drinks.push(Drink { cell, previous: none, steps: proof_only(0) })
      waiting.push(Wave { steps: 0, to_go: left, scouts: [scout] })
      prove waiting.has(0, left, scout)
    }
  }

  waiting
}

// Returns the scouts that have less thirst than any before them, and of those the best at each
// cell.
fn arrive(edit places: CellTable<Place>, scouts: [Scout]) -> List<Scout> {
  proved require every scout in scouts {
    is_on_grid(scout.cell) and places.get(scout.cell) is not none
  }

  claim is_same_ground(old places, places)
  claim every scout in scouts { least_thirst(places, scout.cell) <= scout.thirst }
  claim every scout in result {
    scouts.has(scout) and scout.thirst < least_thirst(old places, scout.cell)
  }

  claim is_lowered_by(old places, places, result)

  var leaders = List<Scout>()
  leaders.reserve(scouts.size)
  for scout in scouts {
    invariant is_same_ground(old places, places) and is_lowered_by(old places, places, leaders)
    invariant every each in leaders {
      scouts.has(each) and each.thirst < least_thirst(old places, each.cell)
    }

    place = places.get(scout.cell) else panic("scouts keep to the surveyed ground")
    if scout.thirst < place.least_thirst {
      places.put(scout.cell, Place { ..place, least_thirst: scout.thirst })
      leaders.push(scout)
    }
  }

  leaders.retain(scout => places.get(scout.cell)?.least_thirst == scout.thirst)
  leaders
}

// Records a drink for each scout that's at water.
fn record_drinks(land: Ranch, max_stretch: u64, edit wave: Wave, edit drinks: List<Drink>) {
  proved require are_drinks(land, max_stretch, drinks)
  proved require every scout in wave.scouts {
    has_come(land, max_stretch, drinks, wave.steps, scout)
  }

  claim are_drinks(land, max_stretch, drinks) and extends(old drinks, drinks)
  claim have_drunk(land, max_stretch, drinks, old wave, wave, wave.scouts.size)

  for at in 0..wave.scouts.size {
    edit scout = wave.scouts[at]
    if scout.thirst == 0 {
      proof distance.take_no_steps(land.walkable, scout.cell)
      drinks.push(Drink { cell: scout.cell, previous: scout.drink, steps: proof_only(wave.steps) })
      scout.drink = drinks.size - 1
    }
  }
}

// Sends each scout on to the cells beside it where it would have less thirst than any before.
fn send_onward(places: CellTable<Place>, wave: Wave, edit waiting: Waves) {
  proved require wave.steps < 1 << 126, 0 < wave.to_go < 1 << 56
  proved require every scout in wave.scouts {
    is_on_grid(scout.cell) and scout.thirst < u64.max_value() and every cell: Cell {
      if is_beside(scout.cell, cell) and places.get(cell) is some(place) {
        wave.to_go - 1 <= place.to_go <= wave.to_go + 1
      }
    }
  }

  claim has_stepped(places, wave, old waiting, waiting)
  claim never panics

  var nearer = List<Scout>(), level = List<Scout>(), farther = List<Scout>()
  nearer.reserve(2 * wave.scouts.size)
  for at, scout in wave.scouts {
    invariant every left: Int, next: Scout {
      is_sorted_into(nearer, level, farther, left - wave.to_go, next)
        == any i in 0..at { is_step(places, wave.scouts[i], left, next) }
    }

    around = scout.cell.neighbors()
    for side, cell in around {
      invariant every left: Int, next: Scout {
        is_sorted_into(nearer, level, farther, left - wave.to_go, next)
          == ((any i in 0..at { is_step(places, wave.scouts[i], left, next) })
            or (is_step(places, scout, left, next) and any i in 0..side { around[i] == next.cell }))
      }

      place = places.get(cell) else continue
      thirst = if place.is_water { 0 } else { scout.thirst + 1 }
      if thirst >= place.least_thirst { continue }
      edit onward = if place.to_go < wave.to_go {
        nearer
      } else if place.to_go == wave.to_go {
        level
      } else {
        farther
      }

      onward.push(Scout { ..scout, cell, thirst })
    }
  }

  waiting.push(Wave { steps: wave.steps + 1, to_go: wave.to_go - 1, scouts: nearer })
  waiting.push(Wave { steps: wave.steps + 1, to_go: wave.to_go, scouts: level })
  waiting.push(Wave { steps: wave.steps + 1, to_go: wave.to_go + 1, scouts: farther })
}

// Returns the route that ends with a drink, by the shortest way from each drink to the next.
fn join_drinks(land: Ranch, max_stretch: u64, drinks: [Drink], last: Int) -> List<Cell> {
  proved require are_drinks(land, max_stretch, drinks), 0 <= last < drinks.size
  claim leads_to(land, result, drinks[last].cell, max_stretch)
    and result.size - 1 <= drinks[last].steps
  claim never panics
  claim terminates

  var ahead = List<Int>(), at = last
  while drinks[at].previous is some(previous) {
    decreases at

    ahead.push(at)
    at = previous
  }

  var route: List<Cell> = [drinks[at].cell]
  loop {
    invariant leads_back(drinks, last, ahead, at)
    invariant leads_to(land, route, drinks[at].cell, max_stretch)
      and route.size - 1 <= drinks[at].steps
    decreases ahead.size

    next = ahead.pop() else return route
    (from, to) = (drinks[at].cell, drinks[next].cell)
    proof distance.turn_around(land.walkable, to, from, drinks[next].steps - drinks[at].steps)
    stretch = shortest_walk(land.walkable, from, to)
    proof water_routes.extend_route(land, route, stretch, from, to, max_stretch)
    route.extend(stretch[1..])
    at = next
  }
}
