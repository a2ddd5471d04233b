# Notes

## Open questions about the spec
- **Does a crashed collar still hold its animal?** We assume so: the fence stays on the boundary
  that was saved last, and only the radio and the cues stop. If an animal could stray while its
  collar was down, no protocol could keep rule 1.
- **May a paddock be in several pieces?** We refuse the move. The map doesn't say where the animals
  are, and two animals in different pieces couldn't walk to the same water.
- **May the herd cross ground that's in neither paddock?** We assume so, unless it's impassable.

## Rules that must always hold
1. Any two animals can walk to the same water point, each without leaving its own collar's boundary.
2. No animal is ever outside its collar's boundary, or on impassable ground.
3. A collar never goes back to an earlier stage, whatever arrives late and whatever restarts.
4. Nobody is left behind: a stage isn't sent until every collar has saved the one before, however
   long a silent collar takes.
5. When I'm told that the move is complete, every collar is on the new paddock.
6. A move is refused only if it can't be made safely, and the reason that I'm given is true.
7. The same map, options and seed give the same run.
