// The first half of a step, in which a person and the child use their tools.
part of world

// When there are this many, laying another takes the oldest away.
const max_lumps = 16

fn World.move_hands(edit self) {
  // Pressing with the tester moves the two hands and counts as a touch, and does nothing else.
  claim if old is_testing(@player) {
    identical(self, World { ..old self, player: @player, child: @child, is_touched: true })
  }

  // The rest only carry the step's promises to the prover.
  claim only_set_out(old self, self)
  claim child_stands_aside(old self, self)
  claim only_drawing_sends_child_away(old self, self)
  claim if old is_at_rest(self) { is_at_rest(self) }
  claim @is_touched == old (@is_touched or not @player.is_idle())
  claim needs_a_dropper_to_paint(old self, self)
  claim if old is_left_alone(self) { is_left_alone(self) and World.apply never called }
  claim if old @player.is_idle() { @tally.lumps == old @tally.lumps }
  claim @tally.has_child_helped == old @tally.has_child_helped
    or (@tally.has_child_helped and old @may_child_play)

  if not @player.is_idle() {
    @give_player_a_turn()
    @is_touched = true
  }

  has_drawn = @apply_all(@player.step(step_seconds), :person)
  if @may_child_play {
    @child.step(@tray, @secrets, @lumps.size, step_seconds, edit @rng)
  } else {
    @child.sit_out()
  }

  _ = @apply_all(@child.hand.step(step_seconds), :child)

  // The child would spoil a person's secret drawing.
  if has_drawn { @may_child_play = false }
}

// Returns whether any jelly was painted.
fn World.apply_all(edit self, uses: [Use], who: Who) -> Bool {
  // Each use is applied once, in order.
  claim World.apply.calls.size == uses.size
  claim before World.apply(_, use, user) {
    identical(use, uses[World.apply.calls.size]) and user == who
  }

  // The rest only carry the step's promises to the prover.
  claim only_set_out(old self, self)
  claim identical(@child, old @child) and @may_child_play == old @may_child_play
  claim if uses.is_empty() { not result and @tally == old @tally }
  claim if uses.all(use => use.tool == :tester) { not result and identical(self, old self) }
  claim counts_only_for(who, old @tally, @tally)
  claim if result {
    uses.any(use => use.tool == :buffer)
  } else {
    has_same_buffer(old @tray, @tray)
  }

  claim @drops.size + @lumps.size <= old (@drops.size + @lumps.size) + uses.size

  var has_painted = false
  for index, use in uses {
    invariant only_set_out(old self, self) and counts_only_for(who, old @tally, @tally)
    invariant if uses.all(other => other.tool == :tester) {
      not has_painted and identical(self, old self)
    }

    invariant has_painted or has_same_buffer(old @tray, @tray)
    invariant not has_painted or uses.any(other => other.tool == :buffer)
    invariant @drops.size + @lumps.size <= old (@drops.size + @lumps.size) + index

    if @apply(use, who) { has_painted = true }
  }

  has_painted
}

// Returns whether any jelly was painted.
fn World.apply(edit self, use: Use, who: Who) -> Bool {
  // A drop or a lump goes where the tool was used. Only the oldest lump gives way, and only to a
  // 17th.
  claim match use.tool.effect {
    :drip(liquid) if old @is_on_jelly(use.at) =>
      identical(@drops, old @drops + [Drop { at: use.at, liquid, who }])
    _ => identical(@drops, old @drops)
  }

  claim match use.tool.effect {
    :lay(liquid) if old @is_on_jelly(use.at) => @lumps.last() is some(laid)
      and laid.liquid == liquid
      and identical(laid.at, use.at)
      and identical(@lumps[..@lumps.size - 1], (old @lumps)[max(old @lumps.size - 15, 0)..])
    _ => identical(@lumps, old @lumps)
  }

  // Each lump that's laid counts once, for whoever laid it.
  spec is_laid = use.tool.effect is :lay(_) and old @is_on_jelly(use.at)
  claim @tally.lumps == old @tally.lumps + (if is_laid and who == :person { 1 } else { 0 })
  claim @tally.has_child_helped == (old @tally.has_child_helped or (is_laid and who == :child))

  claim if use.tool == :tester { not result and identical(self, old self) }

  // Buffer is painted along the stretch that its dropper covered.
  claim brush.paint.calls.size == (if use.tool == :buffer { 1 } else { 0 })
  claim before brush.paint(_, from, to) { identical(from, use.from) and identical(to, use.at) }

  match use.tool.effect {
    :paint => {
      @surface.wet(use.from, use.at)
      @tester.note_stroke(@tray.grid(), use.from, use.at)
      return brush.paint(edit @tray, use.from, use.at)
    }
    :sense => {}
    _ if not @is_on_jelly(use.at) => {}
    :drip(liquid) => @drops.push(Drop { at: use.at, liquid, who })
    :lay(liquid) => {
      if @lumps.size == max_lumps { _ = @lumps.remove(0) }
      @lumps.push(Lump { at: use.at, liquid, turn: chance.between(edit @rng, -0.6, 0.6) })
      @surface.disturb(use.at)
      @tally.count_lump(who)
    }
  }

  false
}
