// Everything in the scene, and what happens to it in one tick.
import ./contact { Touch }
import ./land
import ./ledger { Ledger }
import ./sponge { Sponge, part_count, steps_per_tick }

pub data World {
  sponges: List<Sponge>,

  // A sponge's parts are together in the ledger's pores, in the same order as `sponges`.
  ledger: Ledger,
  touches: List<Touch> = [],
  ticks: Int = 0,
}

pub fn World.new(sponges: List<Sponge>) -> World {
  grains = sponges.flat_map(sponge => List.filled(part_count, sponge.grain))
  World { sponges, ledger: Ledger(grains, land.puddle_count) }
}

pub fn World.tick(edit self) {
  for edit sponge in @sponges { sponge.yield_to(:loose) }
  for _ in 0..steps_per_tick { @move_bodies() }
  @touches = contact.find_touches(@sponges)
  @ticks += 1
}

fn World.move_bodies(edit self) {
  for edit sponge in @sponges {
    sponge.calm()
    sponge.fall()
    sponge.spring_back()
  }

  contact.meet_each_other(edit @sponges)
  for edit sponge in @sponges { contact.meet_ground(edit sponge) }
}
