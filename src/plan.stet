// A plan is the list of boundaries that a herd goes through. Only a safe one can be made, so the
// planner that proposes it doesn't have to be trusted.
import ./distance { farthest, is_watered }
import ./grid { Cell, find_split, is_one_piece }
import ./ranch { Ranch }

// The cells that an animal may stand on. The plan, the messages and the collars share one copy.
pub type Boundary = Frozen<Set<Cell>>

// The most steps that an animal may have to walk to water, inside its boundary.
pub type MaxWalk = Int where it >= 1, "must be at least 1"

// A boundary's position in the list is its stage's number.
pub type Plan {
  pub readonly land: Ranch,
  pub readonly boundaries: List<Boundary>,
  pub readonly max_walk: MaxWalk?,
}
  claim is_safe(@land, @boundaries)
  claim keeps_limit(@land, @boundaries, @max_walk)

// Collars are never more than one stage apart, so only consecutive stages have to share water.
// Each boundary is in one piece, so an animal can reach that water from anywhere inside it.
pub spec fn is_safe(land: Ranch, boundaries: [Boundary]) -> Bool {
  boundaries.size >= 2
    and boundaries[0].value == land.old_paddock
    and boundaries[boundaries.size - 1].value == land.new_paddock
    and (every i in 0..boundaries.size { is_sound(land, boundaries[i].value) })
    and (every i in 1..boundaries.size {
      have_common_water(land, boundaries[i - 1].value, boundaries[i].value)
    })
}

pub spec fn keeps_limit(land: Ranch, boundaries: [Boundary], max_walk: MaxWalk?) -> Bool {
  if max_walk is some(limit) {
    every i in 0..boundaries.size { is_watered(boundaries[i].value, land.water, limit) }
  }
}

pub spec fn is_sound(land: Ranch, area: Set<Cell>) -> Bool {
  is_one_piece(area) and every cell in area { land.walkable.has(cell) }
}

pub spec fn have_common_water(land: Ranch, a: Set<Cell>, b: Set<Cell>) -> Bool {
  any cell: Cell { land.water.has(cell) and a.has(cell) and b.has(cell) }
}

// Returns a water point that's inside both areas.
pub fn common_water(land: Ranch, a: Set<Cell>, b: Set<Cell>) -> Cell? {
  claim (result is not none) == have_common_water(land, a, b)
  claim if result is some(cell) { land.water.has(cell) and a.has(cell) and b.has(cell) }

  for cell in a {
    if land.water.has(cell) and b.has(cell) { return cell }
  }

  none
}

// Returns none if the boundaries aren't a safe way from the old paddock to the new one, or if
// one has a walk over the limit.
pub fn Plan.checked(
  take land: Ranch,
  take boundaries: List<Boundary>,
  max_walk: MaxWalk? = none,
) -> Plan? {
  claim (result is not none)
    == (is_safe(old land, old boundaries) and keeps_limit(old land, old boundaries, max_walk))
  claim if result is some(plan) {
    identical(plan.land, old land)
      and identical(plan.boundaries, old boundaries)
      and plan.max_walk == max_walk
  }

  if boundaries.size < 2 { return none }
  if boundaries[0].value != land.old_paddock { return none }
  if boundaries[boundaries.size - 1].value != land.new_paddock { return none }
  for stage, boundary in boundaries {
    invariant every i in 0..stage { is_sound(land, boundaries[i].value) }

    if not land.walkable.has_all(boundary.value) { return none }
    if find_split(boundary.value) is not none { return none }
    if stage > 0 and common_water(land, boundaries[stage - 1].value, boundary.value) is none {
      return none
    }
  }

  if max_walk is some(limit) {
    for stage, boundary in boundaries {
      invariant every i in 0..stage { is_watered(boundaries[i].value, land.water, limit) }

      proof has_water(land, boundaries, stage)
      if farthest(boundary.value, land.water).steps > limit { return none }
    }
  }

  Plan { land, boundaries, max_walk }
}

pub fn Plan.last_stage(self) -> Int { @boundaries.size - 1 }

// Every stage shares water with the one before it or the one after.
proof fn has_water(land: Ranch, boundaries: [Boundary], stage: Int) {
  require is_safe(land, boundaries), 0 <= stage < boundaries.size
  claim any cell in boundaries[stage].value { land.water.has(cell) }
}

pub fn Plan.longest_walk(self, stage: Int) -> Int {
  require 0 <= stage < @boundaries.size
  claim every limit: Int {
    is_watered(@boundaries[stage].value, @land.water, limit) == (result <= limit)
  }

  proof has_water(@land, @boundaries, stage)
  farthest(@boundaries[stage].value, @land.water).steps
}

// Describes a stage in one line, with its longest walk if there's a limit.
pub fn Plan.describe(self, stage: Int) -> Text {
  if @max_walk is none { return @heading(stage) }
  walk = @longest_walk(stage).with_noun("step", "steps")
  "{@heading(stage)}; the longest walk to water is {walk}"
}

// Gives a stage's size, and the water that makes it safe to enter.
fn Plan.heading(self, stage: Int) -> Text {
  area = @boundaries[stage].value
  size = area.size.with_noun("cell", "cells")
  if stage == 0 { return "Stage 0, the old paddock: {size}" }

  title = if stage == @last_stage() { ", the new paddock" } else { "" }
  water = common_water(@land, @boundaries[stage - 1].value, area)
    else panic("consecutive stages share water")
  "Stage {stage}{title}: {size}, sharing the water at {water} with stage {stage - 1}"
}
