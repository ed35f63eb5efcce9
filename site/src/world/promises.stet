// What each step promises, in the order of the claims on World.step. `was` is the world before the
// step, and `now` is the world after it.
part of world

// Liquid only comes from a drop that lands or a lump that lies on the tray. So the difference can
// only rise by acid from one of those, and fall by alkali.
spec fn adds_only_from_sources(was: World, now: World) -> Bool {
  adds_only(was.tray, now.tray, has_source(was, now, :acid), has_source(was, now, :alkali))
    and (difference(now.tray) <= difference(was.tray) or has_source(was, now, :acid))
    and (difference(now.tray) >= difference(was.tray) or has_source(was, now, :alkali))
}

// Every drop that lands goes in whole, as far as the tray has room. Only a lump adds any more.
spec fn lands_drops_whole(was: World, now: World) -> Bool {
  every liquid: Liquid {
    due = landing(was.drops, liquid) * splash.units_per_drop
    added(was.tray, now.tray, liquid) >= min(due, room_for(was.tray, liquid))
      and (added(was.tray, now.tray, liquid) <= due
        or has_lump(was.lumps, liquid)
        or has_lump(now.lumps, liquid))
  }
}

// Once the last drop and lump have gone, nothing is added until a hand acts.
spec fn stays_at_rest(was: World, now: World) -> Bool {
  (if is_left_alone(was) { is_left_alone(now) })
    and (if is_at_rest(was) {
      is_at_rest(now) and difference(now.tray) == difference(was.tray)
    })
}

// Capacities only change under a dropper of buffer. The child may change its tool during the step.
spec fn needs_a_dropper_to_paint(was: World, now: World) -> Bool {
  has_same_buffer(was.tray, now.tray)
    or is_drawing(was.player)
    or (was.may_child_play and now.child.hand.tool == :buffer)
}

// A person's press always counts as a touch, and that's never forgotten.
spec fn remembers_a_touch(was: World, now: World) -> Bool {
  if was.is_touched or not was.player.waiting.is_empty() { now.is_touched }
}

// Whatever a person's hand is doing, the child's is off the tray, and its wait begins again.
spec fn child_stands_aside(was: World, now: World) -> Bool {
  was.player.is_idle()
    or not was.may_child_play
    or (now.child.hand.is_idle() and now.child.seconds_to_wait > 9.9)
}

// A person who leaves buffer on the tray sends the child away, and nothing else does.
spec fn only_drawing_sends_child_away(was: World, now: World) -> Bool {
  (has_same_buffer(was.tray, now.tray) or was.player.is_idle() or not now.may_child_play)
    and (now.may_child_play == was.may_child_play
      or (not now.may_child_play and is_drawing(was.player)))
}

// While it's away, its hand is off the tray.
spec fn child_stays_away(was: World, now: World) -> Bool {
  was.may_child_play or now.child.hand.is_idle()
}

// The tally has a person's drops as they land and lumps as they're laid, and the child's are help.
spec fn keeps_tally(was: World, now: World) -> Bool {
  has_child_dripped = landing_from(was.drops, :child) > 0
  now.tally.drops == was.tally.drops + landing_from(was.drops, :person)
    and (if was.player.is_idle() { now.tally.lumps == was.tally.lumps })
    and (if was.tally.has_child_helped or has_child_dripped { now.tally.has_child_helped })
    and (if not was.may_child_play and not has_child_dripped {
      now.tally.has_child_helped == was.tally.has_child_helped
    })
}

// The score is the tally when the last secret is found, and it never changes after that.
spec fn takes_score_once(was: World, now: World) -> Bool {
  if was.score is not none {
    now.score == was.score
  } else if now.secrets.size > 0 and every secret in now.secrets { secret.is_found } {
    now.score == some(now.tally)
  } else {
    now.score is none
  }
}

// A hunt stays a hunt, so it's never played out, and the tester goes on keeping its secrets.
spec fn stays_the_same_game(was: World, now: World) -> Bool {
  now.child.game == was.child.game and now.tester.keeps_secrets == was.tester.keeps_secrets
}

// Nothing that a person did since the last step is lost.
spec fn loses_no_press(was: World) -> Bool {
  any World.apply_all(_, uses, who) returned _ {
    who == :person
      and uses.size >= was.player.waiting.size
      and identical(uses[..was.player.waiting.size], was.player.waiting)
  }
}

// Each new drop or lump takes a use of a tool.
spec fn needs_a_use_for_each_addition(was: World, now: World) -> Bool {
  now.drops.size + now.lumps.size <= was.drops.size + was.lumps.size + World.apply.calls.size
}

// No tool is used while both hands are idle, and a child that's off takes no step.
spec fn leaves_idle_hands_alone(was: World) -> Bool {
  (if is_left_alone(was) { World.apply never called })
    and (if not was.may_child_play { Child.step never called })
}

// The rest are the words that the promises use.

// A lump adds some in the step that lays it, and in the one that finishes it.
spec fn has_source(was: World, now: World, liquid: Liquid) -> Bool {
  has_landing(was.drops, liquid) or has_lump(was.lumps, liquid) or has_lump(now.lumps, liquid)
}

spec fn is_landing(drop: Drop) -> Bool { drop.age + step_seconds >= fall_seconds }
spec fn is_falling(drop: Drop) -> Bool { drop.age + step_seconds < fall_seconds }

spec fn landing(drops: [Drop], liquid: Liquid) -> Int {
  drops.count(drop => drop.liquid == liquid and is_landing(drop))
}

spec fn landing_from(drops: [Drop], who: Who) -> Int {
  drops.count(drop => drop.who == who and is_landing(drop))
}

spec fn has_landing(drops: [Drop], liquid: Liquid) -> Bool {
  any drop in drops { drop.liquid == liquid and is_landing(drop) }
}

spec fn has_lump(lumps: [Lump], liquid: Liquid) -> Bool {
  any laid in lumps { laid.liquid == liquid }
}

spec fn is_left_alone(world: World) -> Bool { world.player.is_idle() and not world.may_child_play }

spec fn is_at_rest(world: World) -> Bool {
  is_left_alone(world) and world.drops.is_empty() and world.lumps.is_empty()
}

spec fn is_drawing(hand: Hand) -> Bool {
  (hand.tool == :buffer and hand.is_pressed) or hand.waiting.any(use => use.tool == :buffer)
}

spec fn is_testing(hand: Hand) -> Bool {
  not hand.is_idle() and hand.tool == :tester and hand.waiting.all(use => use.tool == :tester)
}
