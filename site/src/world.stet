// The tray and everything that happens on it. Places are measured in cells, from its top left
// corner.
import random { Rng }
import shading { Vec2 }
import ./brush
import ./cell { Liquid }
import ./chance
import ./child { Child, Game }
import ./drop { Drop, fall_seconds }
import ./fizz { Fizz }
import ./grain
import ./grid { Grid, Side }
import ./hand { Hand, Use }
import ./hiding
import ./hunt { Hunt }
import ./lump { Lump }
import ./reach
import ./reading { Reading }
import ./recipes { Recipe }
import ./score { Score, Who }
import ./secrets { Secret }
import ./slivers { Slivers }
import ./splash
import ./surface { Surface }
import ./tester { Tester }
import ./tray {
  Tray, added, adds_only, difference, has_as_much_room, has_same_buffer, has_same_liquid, room_for,
}

pub const step_seconds: F32 = 1.0 / 60.0
const spreads_per_step = 2

// When there are this many, laying another takes the oldest away.
const max_lumps = 16

// `tally` counts all the time, and `score` is what it stood at when the last secret was found. Only
// the picture needs `veins`, which has a number for each cell, and `slivers`.
pub type World {
  pub readonly tray: Tray,
  pub readonly veins: List<F32>,
  pub readonly secrets: List<Secret>,
  pub readonly slivers: List<Slivers> = [],
  pub player: Hand,
  pub readonly child: Child,
  pub may_child_play: Bool = false,
  pub readonly drops: List<Drop> = [],
  pub readonly lumps: List<Lump> = [],
  pub readonly surface: Surface = Surface(),
  pub readonly fizz: Fizz,
  pub readonly is_touched: Bool = false,
  pub readonly tally: Score = Score {},
  pub readonly score: Score? = none,
  tester: Tester = Tester(keeps_secrets: false),
  rng: Rng,
}
  claim @lumps.size <= 16
  claim @child.hand.waiting.is_empty()
  claim @child.hand.tool != :tester

pub fn World.new(width: Side, height: Side, recipe: Recipe, seed: u16) -> World {
  game = if recipe == :glass { Game.coloring_in } else { Game.gardening }
  poured(width, height, seed, game, (edit tray, edit rng) => recipe.prepare(edit tray, edit rng))
}

pub fn World.of_hunt(hunt: Hunt) -> World {
  // A hunt begins with no liquid, no finds and no score, and the child doesn't play.
  claim result.tray.acid_poured == 0 and result.tray.alkali_poured == 0
  claim every secret in result.secrets { not secret.is_found }
  claim result.tally == Score {} and result.score is none
  claim result.child.game == :hunting and not result.may_child_play
  claim result.tester.keeps_secrets

  var world = poured(
    hunt.width,
    hunt.height,
    hunt.seed,
    :hunting,
    (edit tray, edit _) => hiding.hide(edit tray, hunt),
  )
  world.tester = Tester(keeps_secrets: true)
  world.slivers = slivers.of(world.secrets, world.tray.grid())
  world
}

fn poured(
  width: Side,
  height: Side,
  seed: u16,
  game: Game,
  prepare: fn(edit Tray, edit Rng) -> List<Secret>,
) -> World {
  veins = grain.veins_of(Grid { width, height }, seed)
  var tray = Tray.new(width, height, (x, y) => grain.of_vein(veins[y * width + x]))
  var rng = random.new(seed)
  secrets = prepare(edit tray, edit rng)
  World {
    player: Hand(tray.size() / 2),
    child: Child(tray.size() / 2, game),
    fizz: Fizz(tray),
    tray,
    veins,
    secrets,
    rng,
  }
}

pub fn World.step(edit self) {
  // Liquid only comes from a drop that lands or a lump that lies on the tray. So the difference can
  // only rise by acid from one of those, and fall by alkali.
  claim adds_only(
    old @tray,
    @tray,
    has_source(old self, self, :acid),
    has_source(old self, self, :alkali),
  )
  claim difference(@tray) <= old difference(@tray) or has_source(old self, self, :acid)
  claim difference(@tray) >= old difference(@tray) or has_source(old self, self, :alkali)
  claim never uses Tray.pour except [World.land_drops, World.dissolve_lumps]
  claim World.land_drops.calls.size == 1 and World.dissolve_lumps.calls.size == 1

  // Every drop that lands goes in whole, as far as the tray has room. Only a lump adds any more.
  claim every liquid: Liquid {
    due = old landing(@drops, liquid) * splash.units_per_drop
    added(old @tray, @tray, liquid) >= min(due, old room_for(@tray, liquid))
      and (added(old @tray, @tray, liquid) <= due
        or has_lump(old @lumps, liquid)
        or has_lump(@lumps, liquid))
  }

  // Nothing that a person did since the last step is lost.
  claim any World.apply_all(_, uses, who) returned _ {
    who == :person
      and uses.size >= old @player.waiting.size
      and identical(uses[..old @player.waiting.size], old @player.waiting)
  }

  // Each new drop or lump takes a use of a tool, which only a hand makes.
  claim before World.apply(_, use, _) {
    last Hand.step returned uses and any made in uses { identical(made, use) }
  }

  claim @drops.size + @lumps.size <= old (@drops.size + @lumps.size) + World.apply.calls.size

  // Once the last of them has gone, nothing is added until a hand acts.
  claim if old is_left_alone(self) { is_left_alone(self) and World.apply never called }
  claim if old is_at_rest(self) {
    is_at_rest(self) and difference(@tray) == old difference(@tray)
  }

  // Capacities only change under a dropper of buffer.
  claim has_same_buffer(old @tray, @tray) or may_paint(old self, self)

  // A person's press always counts as a touch, and that's never forgotten.
  claim if old (@is_touched or not @player.waiting.is_empty()) { @is_touched }

  // Whatever a person's hand is doing, the child's is off the tray, and its wait begins again.
  claim child_stands_aside(old self, self)

  // A person who leaves buffer on the tray sends the child away, and nothing else does.
  claim has_same_buffer(old @tray, @tray) or old @player.is_idle() or not @may_child_play
  claim @may_child_play == old @may_child_play or (not @may_child_play and old is_drawing(@player))

  // While it's away, it does nothing: only the person's hand has anything to use.
  claim if not old @may_child_play { Child.step never called and @child.hand.is_idle() }
  claim before Hand.step(hand, _) {
    old @may_child_play or identical(hand, old @player) or hand.is_idle()
  }

  // The tally has a person's drops as they land and lumps as they're laid, and the child's are
  // help.
  claim @tally.drops == old (@tally.drops + landing_from(@drops, :person))
  claim if old (@tally.has_child_helped or landing_from(@drops, :child) > 0) {
    @tally.has_child_helped
  }

  claim if not old (@may_child_play or landing_from(@drops, :child) > 0) {
    @tally.has_child_helped == old @tally.has_child_helped
  }

  claim if old @player.is_idle() { @tally.lumps == old @tally.lumps }

  // The score is the tally when the last secret is found, and it never changes after that.
  claim @score
    == (if old @score is not none {
      old @score
    } else if @secrets.size > 0 and every secret in @secrets { secret.is_found } {
      some(@tally)
    } else {
      none
    })

  // A hunt stays a hunt, so it's never played out, and the tester goes on keeping its secrets.
  claim @child.game == old @child.game and @tester.keeps_secrets == old @tester.keeps_secrets

  @move_hands()
  @land_drops()
  @dissolve_lumps()
  @surface.step(step_seconds)
  for _ in 0..spreads_per_step { @tray.spread() }
  @fizz.step(@tray, step_seconds, edit @rng)
  for edit secret in @secrets { secret.look_in(@tray) }
  @score = @score_now()
}

fn World.score_now(self) -> Score? {
  is_all_found = not @secrets.is_empty() and @secrets.all(secret => secret.is_found)
  if @score is none and is_all_found { @tally } else { @score }
}

spec fn is_landing(drop: Drop) -> Bool { drop.age + step_seconds >= fall_seconds }
spec fn is_falling(drop: Drop) -> Bool { drop.age + step_seconds < fall_seconds }

spec fn landing(drops: [Drop], liquid: Liquid) -> Int {
  drops.count(drop => drop.liquid == liquid and is_landing(drop))
}

spec fn landing_from(drops: [Drop], who: Who) -> Int {
  drops.count(drop => drop.who == who and is_landing(drop))
}

spec fn has_landing(drops: [Drop], liquid: Liquid) -> Bool {
  any drop in drops { drop.liquid == liquid and is_landing(drop) }
}

spec fn has_lump(lumps: [Lump], liquid: Liquid) -> Bool {
  any laid in lumps { laid.liquid == liquid }
}

spec fn has_new_lump(lumps: [Lump], liquid: Liquid) -> Bool {
  any laid in lumps { laid.liquid == liquid and laid.age == 0 }
}

spec fn has_worn_lump(lumps: [Lump], liquid: Liquid) -> Bool {
  any laid in lumps { laid.liquid == liquid and laid.age != 0 }
}

// A lump adds some in the step that lays it, and in the one that finishes it.
spec fn has_source(was: World, now: World, liquid: Liquid) -> Bool {
  has_landing(was.drops, liquid) or has_lump(was.lumps, liquid) or has_lump(now.lumps, liquid)
}

spec fn is_left_alone(world: World) -> Bool { world.player.is_idle() and not world.may_child_play }

spec fn is_at_rest(world: World) -> Bool {
  is_left_alone(world) and world.drops.is_empty() and world.lumps.is_empty()
}

spec fn child_stands_aside(was: World, now: World) -> Bool {
  was.player.is_idle()
    or not was.may_child_play
    or (now.child.hand.is_idle() and now.child.seconds_to_wait > 9.9)
}

spec fn is_drawing(hand: Hand) -> Bool {
  (hand.tool == :buffer and hand.is_pressed) or hand.waiting.any(use => use.tool == :buffer)
}

spec fn is_testing(hand: Hand) -> Bool {
  not hand.is_idle() and hand.tool == :tester and hand.waiting.all(use => use.tool == :tester)
}

// The child may change its tool during the step.
spec fn may_paint(was: World, now: World) -> Bool {
  is_drawing(was.player) or (was.may_child_play and now.child.hand.tool == :buffer)
}

// The hands add no liquid themselves. Their drops have yet to fall, and their lumps are whole.
spec fn only_set_out(was: World, now: World) -> Bool {
  has_same_liquid(was.tray, now.tray)
    and has_as_much_room(was.tray, now.tray)
    and every liquid: Liquid {
      has_landing(now.drops, liquid) == has_landing(was.drops, liquid)
        and landing(now.drops, liquid) == landing(was.drops, liquid)
        and (has_worn_lump(was.lumps, liquid) or not has_worn_lump(now.lumps, liquid))
    }
    and now.tally.drops == was.tally.drops
    and every who: Who { landing_from(now.drops, who) == landing_from(was.drops, who) }
}

fn World.move_hands(edit self) {
  claim only_set_out(old self, self)
  claim child_stands_aside(old self, self)
  claim @may_child_play == old @may_child_play or (not @may_child_play and old is_drawing(@player))
  claim if old is_at_rest(self) { is_at_rest(self) }
  claim @is_touched == old (@is_touched or not @player.is_idle())
  claim has_same_buffer(old @tray, @tray) or may_paint(old self, self)
  claim has_same_buffer(old @tray, @tray) or old @player.is_idle() or not @may_child_play
  claim if old is_left_alone(self) { is_left_alone(self) and World.apply never called }
  claim if old @player.is_idle() { @tally.lumps == old @tally.lumps }
  claim @tally.has_child_helped == old @tally.has_child_helped
    or (@tally.has_child_helped and old @may_child_play)

  // Pressing with the tester moves the two hands and counts as a touch, and does nothing else.
  claim if old is_testing(@player) {
    identical(self, World { ..old self, player: @player, child: @child, is_touched: true })
  }

  if not @player.is_idle() {
    @give_player_a_turn()
    @is_touched = true
  }

  has_drawn = @apply_all(@player.step(step_seconds), :person)
  if @may_child_play {
    @child.step(@tray, @secrets, @lumps.size, step_seconds, edit @rng)
  } else {
    @child.sit_out()
  }

  _ = @apply_all(@child.hand.step(step_seconds), :child)

  // The child would spoil a person's secret drawing.
  if has_drawn { @may_child_play = false }
}

pub fn World.give_player_a_turn(edit self) { @child.give_a_turn() }

// A tray that only the child has played with may be thrown out. One that a person touched never is,
// and nor is a hunt.
pub fn World.is_played_out(self) -> Bool {
  claim if @is_touched or not @player.is_idle() or @child.game == :hunting { not result }

  @child.is_bored() and not @is_touched and @player.is_idle()
}

pub fn World.hands(self) -> [Hand; 2] { [@child.hand, @player] }

// What the tester says, if a person is holding it over the jelly.
pub fn World.reading(self) -> Reading? {
  claim (result is not none)
    == (@player.tool == :tester and @player.is_present and @is_on_jelly(@player.at))

  // It's the reading of the cell at the tip, unless that's in a secret that a hunt has to keep.
  spec tip = @tray.index_under(@player.at)
  spec is_kept = @tester.keeps_secrets and not @tester.painted.has(tip) and any secret in @secrets {
    secret.outline.has(tip) and reach.is_untouched(secret, @tray)
  }

  claim if result is some(said) {
    said == (if is_kept { Reading.neither } else { reading.of(@tray.cells[tip]) })
  }

  // Nothing that the jelly has soaked up is ever kept back.
  claim if result is some(said) and @tray.cells[tip].balance != 0 {
    said == reading.of(@tray.cells[tip])
  }

  if @player.tool != :tester or not @player.is_present or not @is_on_jelly(@player.at) {
    return none
  }

  @tester.read(@tray, @secrets, @tray.index_under(@player.at))
}

spec fn counts_only_for(who: Who, was: Score, now: Score) -> Bool {
  match who {
    :person => now.has_child_helped == was.has_child_helped
    :child => now.lumps == was.lumps and (now.has_child_helped or not was.has_child_helped)
  }
}

// Returns whether any jelly was painted.
fn World.apply_all(edit self, uses: [Use], who: Who) -> Bool {
  claim only_set_out(old self, self)
  claim identical(@child, old @child) and @may_child_play == old @may_child_play
  claim if uses.is_empty() { not result and @tally == old @tally }
  claim if uses.all(use => use.tool == :tester) { not result and identical(self, old self) }
  claim counts_only_for(who, old @tally, @tally)
  claim if result {
    uses.any(use => use.tool == :buffer)
  } else {
    has_same_buffer(old @tray, @tray)
  }

  claim @drops.size + @lumps.size <= old (@drops.size + @lumps.size) + uses.size
  claim World.apply.calls.size == uses.size
  claim before World.apply(_, use, user) {
    identical(use, uses[World.apply.calls.size]) and user == who
  }

  var has_painted = false
  for index, use in uses {
    invariant only_set_out(old self, self) and counts_only_for(who, old @tally, @tally)
    invariant if uses.all(other => other.tool == :tester) {
      not has_painted and identical(self, old self)
    }

    invariant has_painted or has_same_buffer(old @tray, @tray)
    invariant not has_painted or uses.any(other => other.tool == :buffer)
    invariant @drops.size + @lumps.size <= old (@drops.size + @lumps.size) + index

    if @apply(use, who) { has_painted = true }
  }

  has_painted
}

// Returns whether any jelly was painted.
fn World.apply(edit self, use: Use, who: Who) -> Bool {
  // A drop or a lump goes where the tool was used. Only the oldest lump gives way, and only to a
  // 17th.
  claim match use.tool.effect {
    :drip(liquid) if old @is_on_jelly(use.at) =>
      identical(@drops, old @drops + [Drop { at: use.at, liquid, who }])
    _ => identical(@drops, old @drops)
  }

  claim match use.tool.effect {
    :lay(liquid) if old @is_on_jelly(use.at) => @lumps.last() is some(laid)
      and laid.liquid == liquid
      and identical(laid.at, use.at)
      and identical(@lumps[..@lumps.size - 1], (old @lumps)[max(old @lumps.size - 15, 0)..])
    _ => identical(@lumps, old @lumps)
  }

  // Each lump that's laid counts once, for whoever laid it.
  spec is_laid = use.tool.effect is :lay(_) and old @is_on_jelly(use.at)
  claim @tally.lumps == old @tally.lumps + (if is_laid and who == :person { 1 } else { 0 })
  claim @tally.has_child_helped == (old @tally.has_child_helped or (is_laid and who == :child))

  claim if use.tool == :tester { not result and identical(self, old self) }

  // Buffer is painted along the stretch that its dropper covered.
  claim brush.paint.calls.size == (if use.tool == :buffer { 1 } else { 0 })
  claim before brush.paint(_, from, to) { identical(from, use.from) and identical(to, use.at) }

  match use.tool.effect {
    :paint => {
      @surface.wet(use.from, use.at)
      @tester.note_stroke(@tray.grid(), use.from, use.at)
      return brush.paint(edit @tray, use.from, use.at)
    }
    :sense => {}
    _ if not @is_on_jelly(use.at) => {}
    :drip(liquid) => @drops.push(Drop { at: use.at, liquid, who })
    :lay(liquid) => {
      if @lumps.size == max_lumps { _ = @lumps.remove(0) }
      @lumps.push(Lump { at: use.at, liquid, turn: chance.between(edit @rng, -0.6, 0.6) })
      @surface.disturb(use.at)
      @tally.count_lump(who)
    }
  }

  false
}

fn World.is_on_jelly(self, at: Vec2) -> Bool {
  claim result == (at.x >= 0 and at.y >= 0 and at.x < @tray.size().x and at.y < @tray.size().y)

  0 <= at.x < F32(@tray.width) and 0 <= at.y < F32(@tray.height)
}

// A drop of one liquid may make room for a drop of the other.
spec fn has_landed(was: Tray, now: Tray, drops: [Drop]) -> Bool {
  every liquid: Liquid {
    due = landing(drops, liquid) * splash.units_per_drop
    min(due, room_for(was, liquid)) <= added(was, now, liquid) <= due
      and room_for(now, liquid) >= room_for(was, liquid) - added(was, now, liquid)
  }
}

spec fn has_counted(was: Score, now: Score, drops: [Drop]) -> Bool {
  now.drops == was.drops + landing_from(drops, :person)
    and now.has_child_helped == (was.has_child_helped or landing_from(drops, :child) > 0)
    and now.lumps == was.lumps
}

fn World.land_drops(edit self) {
  claim adds_only(
    old @tray,
    @tray,
    old has_landing(@drops, :acid),
    old has_landing(@drops, :alkali),
  )
  claim identical(@lumps, old @lumps)
  claim has_landed(old @tray, @tray, old @drops)
  claim has_counted(old @tally, @tally, old @drops)

  // Each drop that lands is poured once, where it was aimed, and is then gone. No other goes.
  claim before splash.pour_drop(_, liquid, poured) {
    any drop in old @drops {
      is_landing(drop) and drop.liquid == liquid and identical(drop.at, poured.at)
    }
  }

  claim splash.pour_drop.calls.size == (old @drops).count(is_landing)
  claim @drops.size == (old @drops).count(is_falling)
  claim never uses Tray.pour except [splash.pour_drop]

  for index, edit drop in @drops {
    // The drops so far have all gone in.
    invariant has_landed(old @tray, @tray, (old @drops)[..index])
    invariant splash.pour_drop.calls.size == (old @drops)[..index].count(is_landing)

    drop.age += step_seconds
    if drop.age >= fall_seconds {
      splash.pour_drop(edit @tray, drop.liquid, splash.of_drop(drop.at, edit @rng))
      @surface.disturb(drop.at)
      @tally.count_drop(drop.who)
    }
  }

  @drops.retain(drop => drop.age < fall_seconds)
}

fn World.dissolve_lumps(edit self) {
  claim adds_only(old @tray, @tray, old has_lump(@lumps, :acid), old has_lump(@lumps, :alkali))
  claim every liquid: Liquid {
    if old has_new_lump(@lumps, liquid) { has_lump(@lumps, liquid) }
  }

  claim @lumps.size <= old @lumps.size

  // Each lump is poured from once, where it lies.
  claim before splash.pour(_, liquid, poured) {
    any laid in old @lumps { laid.liquid == liquid and identical(laid.at, poured.at) }
  }

  claim splash.pour.calls.size == (old @lumps).size
  claim never uses Tray.pour except [splash.pour]

  for edit laid in @lumps {
    splash.pour(edit @tray, laid.liquid, laid.dissolve(step_seconds))
  }

  @lumps.retain(laid => laid.age < lump.lifetime)
}
