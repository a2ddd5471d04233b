// Why no plan at all could make a move that is refused.
part of refusal

// A true reason rules out every plan, so no better planner would have found one.
pub proof fn rules_out_every_plan(
  land: Ranch,
  max_walk: MaxWalk?,
  reason: Refusal,
  boundaries: [Boundary],
) {
  require is_true(land, reason), applies(reason, max_walk)
  claim not (is_safe(land, boundaries) and keeps_limit(land, boundaries, max_walk))

  if is_safe(land, boundaries) and keeps_limit(land, boundaries, max_walk) {
    last = boundaries.size - 1
    prove plan.have_common_water(land, boundaries[0].value, boundaries[1].value)
    prove plan.have_common_water(land, boundaries[last - 1].value, boundaries[last].value)
    match reason {
      :missing(_) | :dry(_) => {}
      :far_ground(_, _, _) | :far_apart(_, _) => if max_walk is some(limit) {
        stages_keep(land, boundaries, limit)
      }
      :split(:origin, from, to) => grid.widen(boundaries[0].value, land.old_paddock, from, to)
      :split(:destination, from, to) =>
        grid.widen(boundaries[last].value, land.new_paddock, from, to)
      :no_route(from, to) => stages_lead_to(land, boundaries, last, from, to)
    }
  }
}

// An animal can walk from the first stage to any later one, by way of the water that they share.
proof fn stages_lead_to(land: Ranch, boundaries: [Boundary], stage: Int, from: Cell, to: Cell) {
  require is_safe(land, boundaries), 0 <= stage < boundaries.size
  require boundaries[0].value.has(from), boundaries[stage].value.has(to)
  claim can_walk(land.walkable, from, to)
  decreases stage

  area = boundaries[stage].value
  if stage == 0 {
    grid.widen(area, land.walkable, from, to)
  } else {
    prove every water: Cell {
      if boundaries[stage - 1].value.has(water) and area.has(water) {
        can_walk(land.walkable, from, to)
      }
    } by {
      stages_lead_to(land, boundaries, stage - 1, from, water)

      // The rest of the way is inside this stage, which is all walkable.
      grid.widen(area, land.walkable, water, to)
      grid.walk_on(land.walkable, from, water, to)
    }
  }
}

// If any stages keep a limit, both paddocks do, and there's a route through the stages' water.
proof fn stages_keep(land: Ranch, boundaries: [Boundary], limit: MaxWalk) {
  require is_safe(land, boundaries), keeps_limit(land, boundaries, limit)
  claim can_keep(land, limit)

  last = boundaries.size - 1

  // The first and last stages are the paddocks.
  distance.same_ground(boundaries[0].value, land.old_paddock, land.water, limit)
  distance.same_ground(boundaries[last].value, land.new_paddock, land.water, limit)
  prove every water in boundaries[last].value {
    if land.water.has(water) { has_route(land, max_stretch_for(limit)) }
  } by {
    stages_reach(land, boundaries, limit, last, water)
  }
}

proof fn stages_reach(land: Ranch, boundaries: [Boundary], limit: MaxWalk, stage: Int, to: Cell) {
  require is_safe(land, boundaries),
    keeps_limit(land, boundaries, limit),
    0 <= stage < boundaries.size
  require boundaries[stage].value.has(to), land.water.has(to)
  claim water_routes.can_reach(land, to, max_stretch_for(limit))
  decreases stage

  area = boundaries[stage].value
  if stage == 0 {
    water_routes.set_out(land, to, max_stretch_for(limit))
  } else {
    prove every water: Cell {
      if land.water.has(water) and boundaries[stage - 1].value.has(water) and area.has(water) {
        water_routes.can_reach(land, to, max_stretch_for(limit))
      }
    } by {
      stages_reach(land, boundaries, limit, stage - 1, water)
      water_routes.cross(land, area, water, to, limit)
    }
  }
}
