// What a rancher can rely on, in the spec's terms. Each lemma holds for every Cluster that can
// exist, and so at every moment of every run. That no collar goes back a stage is claimed on
// Cluster itself.
import ./cluster { Cluster }
import ./distance { is_near }
import ./grid { Cell, can_walk }
import ./nodes { Animal }
import ./plan { have_common_water, is_sound }
import ./ranch { Ranch }

pub spec fn can_drink_at(land: Ranch, animal: Animal, cell: Cell) -> Bool {
  land.water.has(cell) and can_walk(animal.active().boundary.value, animal.position, cell)
}

// Any two animals can walk to the same water point, each inside its own collar's active boundary.
// They may be the same animal, so one that's alone has water too.
pub proof fn water_is_shared(cluster: Cluster, a: Int, b: Int) {
  require 0 <= a < cluster.herd.size, 0 <= b < cluster.herd.size

  spec land = cluster.station.plan.land
  claim any cell: Cell {
    can_drink_at(land, cluster.herd[a], cell) and can_drink_at(land, cluster.herd[b], cell)
  }

  boundaries = cluster.station.plan.boundaries
  i = cluster.herd[a].saved.number
  j = cluster.herd[b].saved.number
  later = max(max(i, j), 1)

  // Both collars are on one of two consecutive stages, and those share water.
  prove later - 1 <= i <= later and later - 1 <= j <= later
  prove have_common_water(land, boundaries[later - 1].value, boundaries[later].value)

  // Each animal is inside a boundary that's in one piece, so it can walk to that water.
  prove is_sound(land, boundaries[i].value) and is_sound(land, boundaries[j].value)
}

// With a limit, an animal is within that many steps of water, inside its collar's active boundary.
pub proof fn water_is_near(cluster: Cluster, index: Int) {
  require 0 <= index < cluster.herd.size

  spec animal = cluster.herd[index]
  spec move = cluster.station.plan
  claim if move.max_walk is some(limit) {
    is_near(animal.active().boundary.value, move.land.water, animal.position, limit)
  }
}

// An animal is inside its boundary, and that has no impassable ground in it.
pub proof fn animal_is_fenced_in(cluster: Cluster, index: Int) {
  require 0 <= index < cluster.herd.size

  spec animal = cluster.herd[index]
  claim animal.active().boundary.value.has(animal.position)
  claim every cell in animal.active().boundary.value {
    cluster.station.plan.land.walkable.has(cell)
  }
}

// No stage is on its way to any collar until every collar has saved the one before.
pub proof fn nobody_is_left_behind(cluster: Cluster, index: Int, message: Int) {
  require 0 <= index < cluster.herd.size, 0 <= message < cluster.network.size
  claim if cluster.network[message] is :offer(_, stage) {
    cluster.herd[index].saved.number >= stage.number - 1
  }
}

// When the coordinator says that the move is complete, every collar is on the new paddock.
pub proof fn complete_means_arrived(cluster: Cluster, index: Int) {
  require 0 <= index < cluster.herd.size, cluster.is_complete()
  claim cluster.herd[index].active().boundary.value == cluster.station.plan.land.new_paddock
}
