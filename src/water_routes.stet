// What it means for a route to go from the old paddock's water to the new paddock's, by way of
// other water. Two modules search for such routes:
// - scouting.stet finds the shortest one that keeps a limit, which is the one that a plan follows.
// - refusal_search.stet finds the wettest one, which is only used to explain a refusal.
part water_route_lemmas

import ./distance { is_near, is_watered, is_within }
import ./grid { Cell, Walk, can_walk, is_walk }
import ./ranch { Ranch }

// A stretch is a part of a route, from one water point to the next. This is the most steps that one
// may have under a limit, since each of its cells has to be within the limit of one end.
pub spec fn max_stretch_for(limit: Int) -> Int { 2 * limit + 1 }

// The least limit that allows a stretch, which is the walk from its middle to the nearer end.
pub fn limit_for(stretch_steps: Int) -> Int { stretch_steps / 2 }

// A walk from water in the old paddock, with no more than `max_stretch` steps from water to water.
pub spec fn leads_to(land: Ranch, cells: [Cell], to: Cell, max_stretch: Int) -> Bool {
  cells.size > 0
    and is_start(land, cells[0])
    and is_walk(land.walkable, cells, cells[0], to)
    and every at in 1..cells.size { drank_within(land, cells, at, max_stretch) }
}

pub spec fn drank_within(land: Ranch, cells: [Cell], at: Int, max_stretch: Int) -> Bool {
  any before in 0..min(at, cells.size) {
    land.water.has(cells[before]) and at - before <= max_stretch
  }
}

pub spec fn is_start(land: Ranch, cell: Cell) -> Bool {
  land.old_paddock.has(cell) and land.water.has(cell)
}

pub spec fn is_end(land: Ranch, cell: Cell) -> Bool {
  land.new_paddock.has(cell) and land.water.has(cell)
}

// Such a walk is a route if it ends at water in the new paddock.
pub spec fn is_route(land: Ranch, cells: [Cell], max_stretch: Int) -> Bool {
  cells.size > 0
    and is_end(land, cells[cells.size - 1])
    and leads_to(land, cells, cells[cells.size - 1], max_stretch)
}

pub spec fn has_route(land: Ranch, max_stretch: Int) -> Bool {
  any walk: Walk { is_route(land, walk.cells, max_stretch) }
}

// There's some route, however dry.
pub spec fn is_joined(land: Ranch) -> Bool {
  any from: Cell, to: Cell {
    is_start(land, from) and is_end(land, to) and can_walk(land.walkable, from, to)
  }
}
