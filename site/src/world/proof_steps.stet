// What the prover has to know between one part of a step and the next. None of this is a promise,
// so it may change freely, as long as the claims on World.step are still proved.
part of world

// The hands add no liquid themselves. Their drops have yet to fall, and their lumps are whole.
spec fn only_set_out(was: World, now: World) -> Bool {
  has_same_liquid(was.tray, now.tray)
    and has_as_much_room(was.tray, now.tray)
    and every liquid: Liquid {
      has_landing(now.drops, liquid) == has_landing(was.drops, liquid)
        and landing(now.drops, liquid) == landing(was.drops, liquid)
        and (has_worn_lump(was.lumps, liquid) or not has_worn_lump(now.lumps, liquid))
    }
    and now.tally.drops == was.tally.drops
    and every who: Who { landing_from(now.drops, who) == landing_from(was.drops, who) }
}

// A lump that adds liquid was either there before the step, or is new, and then outlasts it.
spec fn has_worn_lump(lumps: [Lump], liquid: Liquid) -> Bool {
  any laid in lumps { laid.liquid == liquid and laid.age != 0 }
}

spec fn has_new_lump(lumps: [Lump], liquid: Liquid) -> Bool {
  any laid in lumps { laid.liquid == liquid and laid.age == 0 }
}

spec fn counts_only_for(who: Who, was: Score, now: Score) -> Bool {
  match who {
    :person => now.has_child_helped == was.has_child_helped
    :child => now.lumps == was.lumps and (now.has_child_helped or not was.has_child_helped)
  }
}

// A drop of one liquid may make room for a drop of the other.
spec fn has_landed(was: Tray, now: Tray, drops: [Drop]) -> Bool {
  every liquid: Liquid {
    due = landing(drops, liquid) * splash.units_per_drop
    min(due, room_for(was, liquid)) <= added(was, now, liquid) <= due
      and room_for(now, liquid) >= room_for(was, liquid) - added(was, now, liquid)
  }
}

spec fn has_counted(was: Score, now: Score, drops: [Drop]) -> Bool {
  now.drops == was.drops + landing_from(drops, :person)
    and now.has_child_helped == (was.has_child_helped or landing_from(drops, :child) > 0)
    and now.lumps == was.lumps
}
