// The queue of the search for a route with the fewest steps. It sorts whole waves of scouts, since
// sorting each scout would cost many times more than the rest of the search.
import ./grid { Cell }

// The end of a route that has set out from the old paddock's water.
pub data Scout {
  cell: Cell,
  thirst: u64,  // The steps since it last drank, which is 0 at water.
  drink: Int,   // Where its last drink is, in the search's list of them.
}

// An Int would do, but the proof only shows that steps are at most drinks times the longest
// stretch.
pub type Steps = i128 where 0 <= it <= 1 << 126

// Scouts that have all taken as many steps, and all have at least `to_go` more to take.
pub data Wave { steps: Steps, to_go: Int, scouts: List<Scout> = [] }

// No route that goes on from this wave has fewer steps in all.
fn Wave.estimate(self) -> i128 { @steps + @to_go }

fn is_before(a: Wave, b: Wave) -> Bool { (a.estimate(), a.steps) < (b.estimate(), b.steps) }

pub spec fn Wave.has(self, steps: Int, to_go: Int, scout: Scout) -> Bool {
  @steps == steps and @to_go == to_go and @scouts.has(scout)
}

pub type Waves { heap: Heap<Wave> = Heap() }
  claim is_heap(@heap.items(), (a, b) => is_before(a, b))

pub fn Waves.new() -> Waves {
  claim every steps: Steps, to_go: Int, scout: Scout { not result.has(steps, to_go, scout) }

  Waves {}
}

pub spec fn Waves.count(self) -> Int { @heap.size }

pub spec fn Waves.has(self, steps: Int, to_go: Int, scout: Scout) -> Bool {
  opaque

  any wave in @heap.items() { wave.has(steps, to_go, scout) }
}

pub fn Waves.push(edit self, take wave: Wave) {
  claim every steps: Steps, to_go: Int, scout: Scout {
    @has(steps, to_go, scout)
      == ((old self).has(steps, to_go, scout) or (old wave).has(steps, to_go, scout))
  }

  if not wave.scouts.is_empty() { @heap.push(wave, (a, b) => is_before(a, b)) }
}

// Takes the waves with the least estimate, and of those the fewest steps, and joins them into one.
pub fn Waves.pop(edit self) -> Wave? {
  claim result is none or @count() < (old self).count()
  claim if result is some(wave) {
    every scout in wave.scouts { (old self).has(wave.steps, wave.to_go, scout) }
  }

  claim every steps: Steps, to_go: Int, scout: Scout {
    (old self).has(steps, to_go, scout)
      == (result is some(wave) and (wave.has(steps, to_go, scout) or @has(steps, to_go, scout)))
  }

  claim every steps: Steps, to_go: Int, scout: Scout {
    if (old self).has(steps, to_go, scout) and result is some(wave) {
      wave.steps + wave.to_go <= steps + to_go
    }
  }

  claim never panics
  claim terminates

  var wave = try @heap.pop((a, b) => is_before(a, b))
  while @heap.peek() is some(next) and next.steps == wave.steps and next.to_go == wave.to_go {
    invariant @count() < (old self).count()
    invariant every steps: Steps, to_go: Int, scout: Scout {
      (old self).has(steps, to_go, scout)
        == (wave.has(steps, to_go, scout) or @has(steps, to_go, scout))
    }

    decreases @count()

    tied = @heap.pop((a, b) => is_before(a, b)) else panic("there's a next wave")
    wave.scouts.extend(tied.scouts)
  }

  wave
}
