// The second half of a step, in which drops land and lumps dissolve. Nothing else adds liquid.
part of world

fn World.land_drops(edit self) {
  // Each drop that lands is poured once, where it was aimed, and is then gone. No other goes.
  claim before splash.pour_drop(_, liquid, poured) {
    any drop in old @drops {
      is_landing(drop) and drop.liquid == liquid and identical(drop.at, poured.at)
    }
  }

  claim splash.pour_drop.calls.size == (old @drops).count(is_landing)
  claim @drops.size == (old @drops).count(is_falling)
  claim never uses Tray.pour except [splash.pour_drop]

  // The rest only carry the step's promises to the prover.
  claim adds_only(
    old @tray,
    @tray,
    old has_landing(@drops, :acid),
    old has_landing(@drops, :alkali),
  )
  claim identical(@lumps, old @lumps)
  claim has_landed(old @tray, @tray, old @drops)
  claim has_counted(old @tally, @tally, old @drops)

  for index, edit drop in @drops {
    // The drops so far have all gone in.
    invariant has_landed(old @tray, @tray, (old @drops)[..index])
    invariant splash.pour_drop.calls.size == (old @drops)[..index].count(is_landing)

    drop.age += step_seconds
    if drop.age >= fall_seconds {
      splash.pour_drop(edit @tray, drop.liquid, splash.of_drop(drop.at, edit @rng))
      @surface.disturb(drop.at)
      @tally.count_drop(drop.who)
    }
  }

  @drops.retain(drop => drop.age < fall_seconds)
}

fn World.dissolve_lumps(edit self) {
  // Each lump is poured from once, where it lies.
  claim before splash.pour(_, liquid, poured) {
    any laid in old @lumps { laid.liquid == liquid and identical(laid.at, poured.at) }
  }

  claim splash.pour.calls.size == (old @lumps).size
  claim never uses Tray.pour except [splash.pour]

  // The rest only carry the step's promises to the prover.
  claim adds_only(old @tray, @tray, old has_lump(@lumps, :acid), old has_lump(@lumps, :alkali))
  claim every liquid: Liquid {
    if old has_new_lump(@lumps, liquid) { has_lump(@lumps, liquid) }
  }

  claim @lumps.size <= old @lumps.size

  for edit laid in @lumps {
    splash.pour(edit @tray, laid.liquid, laid.dissolve(step_seconds))
  }

  @lumps.retain(laid => laid.age < lump.lifetime)
}
