// Why a move can't be made.
part refusal_lemmas

import ./distance { Farthest, farthest, is_farthest, is_watered }
import ./grid { Cell, can_walk, find_split, is_one_piece, reachable }
import ./plan { Boundary, MaxWalk, is_safe, keeps_limit }
import ./ranch { Ranch }
import ./refusal_search { Stretch, driest_stretch, is_driest }
import ./water_routes { has_route, limit_for, max_stretch_for }

pub table Paddock | title: Str        | grass_symbol: Str | water_symbol: Str {
  origin          | "the old paddock" | "a"               | "A"
  destination     | "the new paddock" | "b"               | "B"
}

pub type Refusal =
  | missing(Paddock)
  | dry(Paddock)
  | split(Paddock, from: Cell, to: Cell)
  | no_route(from: Cell, to: Cell)
  | far_ground(Paddock, Farthest, smallest_limit: Int)
  | far_apart(Stretch, smallest_limit: Int)

pub Refusal is Shown {
  fn text(self) -> Text {
    match self {
      :missing(paddock) => "{paddock.title} isn't on the map. Mark it with {paddock.grass_symbol}."
      :dry(paddock) => "{paddock.title} has no water point. Mark one with {paddock.water_symbol}."
      :split(paddock, from, to) =>
        "{paddock.title} is in pieces, so its animals might not share water. "
          + "There's no way inside it from {from} to {to}."
      :no_route(from, to) =>
        "impassable ground cuts off the new paddock. There's no way from {from} to {to}."
      :far_ground(paddock, walk, smallest_limit) =>
        "{paddock.title} has ground too far from water. "
          + "The walk from {walk.cell} is {walk.steps.with_noun("step", "steps")}. "
          + advice(smallest_limit)
      :far_apart(stretch, smallest_limit) =>
        "the water is too far apart. The best route has {stretch.steps.with_commas()} dry steps, "
          + "from {stretch.from} to {stretch.to}. "
          + advice(smallest_limit)
    }
  }
}

// The number has no commas, so that it can be given to --max-walk.
fn advice(smallest_limit: Int) -> Text {
  "The smallest limit that allows the move is {smallest_limit}."
}

spec fn cells_of(land: Ranch, paddock: Paddock) -> Set<Cell> {
  match paddock {
    :origin => land.old_paddock
    :destination => land.new_paddock
  }
}

// What each reason tells the rancher about the map.
pub spec fn is_true(land: Ranch, reason: Refusal) -> Bool {
  match reason {
    :missing(paddock) => cells_of(land, paddock).size == 0
    :dry(paddock) => every cell in cells_of(land, paddock) { not land.water.has(cell) }
    :split(paddock, from, to) => cells_of(land, paddock).has(from)
      and cells_of(land, paddock).has(to)
      and not can_walk(cells_of(land, paddock), from, to)
    :no_route(from, to) => land.old_paddock.has(from)
      and land.new_paddock.has(to)
      and not can_walk(land.walkable, from, to)
    :far_ground(paddock, walk, smallest) =>
      is_farthest(cells_of(land, paddock), land.water, walk) and is_smallest_limit(land, smallest)
    :far_apart(stretch, smallest) => is_driest(land, stretch) and is_smallest_limit(land, smallest)
  }
}

// What the reason names is over the limit, if it's about one.
pub spec fn applies(reason: Refusal, max_walk: MaxWalk?) -> Bool {
  match reason {
    :missing(_) | :dry(_) | :split(_, _, _) | :no_route(_, _) => true
    :far_ground(_, walk, smallest) => max_walk is some(limit) and limit < min(walk.steps, smallest)
    :far_apart(stretch, smallest) =>
      max_walk is some(limit) and max_stretch_for(limit) < stretch.steps and limit < smallest
  }
}

spec fn is_smallest_limit(land: Ranch, smallest: Int) -> Bool {
  can_move(land) and every limit: MaxWalk { can_keep(land, limit) == (limit >= smallest) }
}

pub spec fn paddocks_keep(land: Ranch, limit: Int) -> Bool {
  is_watered(land.old_paddock, land.water, limit)
    and is_watered(land.new_paddock, land.water, limit)
}

// Neither paddock has a walk over N, and some route has at most 2N+1 steps from water to water.
pub spec fn can_keep(land: Ranch, limit: Int) -> Bool {
  paddocks_keep(land, limit) and has_route(land, max_stretch_for(limit))
}

spec fn can_keep_herd(land: Ranch, paddock: Set<Cell>) -> Bool {
  is_one_piece(paddock) and any cell in paddock { land.water.has(cell) }
}

// Each paddock is in one piece and has water, and there's a way from one to the other.
pub spec fn can_move(land: Ranch) -> Bool {
  can_keep_herd(land, land.old_paddock)
    and can_keep_herd(land, land.new_paddock)
    and every from in land.old_paddock {
      every to in land.new_paddock { can_walk(land.walkable, from, to) }
    }
}

// Returns the first reason why the move can't be made, or none if it can.
pub fn find(land: Ranch) -> Refusal? {
  claim if result is some(reason) { is_true(land, reason) and applies(reason, none) }
  claim (result is none) == can_move(land)
  claim never panics
  claim terminates

  if paddock_fault(land, :origin, land.old_paddock) is some(reason) { return reason }
  if paddock_fault(land, :destination, land.new_paddock) is some(reason) { return reason }

  // Each paddock is in one piece, so any of its cells will do.
  from = land.old_paddock.key_at(0)
  to = land.new_paddock.key_at(0)
  if not reachable(land.walkable, from).has(to) { return :no_route(from, to) }

  prove every start in land.old_paddock {
    every end in land.new_paddock { can_walk(land.walkable, start, end) }
  } by {
    grid.widen(land.old_paddock, land.walkable, start, from)
    grid.widen(land.new_paddock, land.walkable, to, end)
    grid.walk_on(land.walkable, start, from, to)
    grid.walk_on(land.walkable, start, to, end)
  }

  none
}

fn paddock_fault(land: Ranch, paddock: Paddock, cells: Set<Cell>) -> Refusal? {
  proved require identical(cells, cells_of(land, paddock))
  claim if result is some(reason) { is_true(land, reason) and applies(reason, none) }
  claim (result is none) == can_keep_herd(land, cells)

  if cells.is_empty() { return :missing(paddock) }
  if not cells.has_any(land.water) { return :dry(paddock) }
  (from, to) = try find_split(cells)
  :split(paddock, from, to)
}

// Returns the first paddock that has a walk over the limit, for a move that `find` allows.
pub fn find_far_ground(land: Ranch, max_walk: MaxWalk) -> Refusal? {
  proved require can_move(land)
  claim if result is some(reason) { is_true(land, reason) and applies(reason, max_walk) }
  claim (result is none) == paddocks_keep(land, max_walk)
  claim never panics
  claim terminates

  in_old = farthest(land.old_paddock, land.water)
  in_new = farthest(land.new_paddock, land.water)
  longest_walk = max(in_old.steps, in_new.steps)
  if longest_walk <= max_walk { return none }

  smallest_limit = max(longest_walk, limit_for(driest_stretch(land).steps))
  if in_old.steps > max_walk { return :far_ground(:origin, in_old, smallest_limit) }
  :far_ground(:destination, in_new, smallest_limit)
}

// Explains why no route keeps a limit that both paddocks do.
pub fn explain_dry_route(land: Ranch) -> Refusal {
  proved require can_move(land)
  claim every limit: MaxWalk {
    if paddocks_keep(land, limit) and not can_keep(land, limit) {
      is_true(land, result) and applies(result, limit)
    }
  }

  claim never panics
  claim terminates

  stretch = driest_stretch(land)
  :far_apart(stretch, limit_for(stretch.steps))
}
