// The tray and everything that happens on it. At each step the hands use their tools, in
// world/hands.stet, and then drops and lumps add their liquid, in world/pouring.stet. What a step
// promises is in world/promises.stet, and world/proof_steps.stet only helps the prover.
import random { Rng }
import shading { Vec2 }
import ./brush
import ./cell { Liquid }
import ./chance
import ./child { Child, Game }
import ./drop { Drop, fall_seconds }
import ./fizz { Fizz }
import ./grain
import ./grid { Grid, Side }
import ./hand { Hand, Use }
import ./hiding
import ./hunt { Hunt }
import ./lump { Lump }
import ./reach
import ./reading { Reading }
import ./recipes { Recipe }
import ./score { Score, Who }
import ./secrets { Secret }
import ./slivers { Slivers }
import ./splash
import ./surface { Surface }
import ./tester { Tester }
import ./tray {
  Tray, added, adds_only, difference, has_as_much_room, has_same_buffer, has_same_liquid, room_for,
}

part world/hands, world/pouring, world/promises, world/proof_steps

pub const step_seconds: F32 = 1.0 / 60.0
const spreads_per_step = 2

// `tally` counts all the time, and `score` is what it stood at when the last secret was found. Only
// the picture needs `veins`, which has a number for each cell, and `slivers`.
pub type World {
  pub readonly tray: Tray,
  pub readonly veins: List<F32>,
  pub readonly secrets: List<Secret>,
  pub readonly slivers: List<Slivers> = [],
  pub player: Hand,
  pub readonly child: Child,
  pub may_child_play: Bool = false,
  pub readonly drops: List<Drop> = [],
  pub readonly lumps: List<Lump> = [],
  pub readonly surface: Surface = Surface(),
  pub readonly fizz: Fizz,
  pub readonly is_touched: Bool = false,
  pub readonly tally: Score = Score {},
  pub readonly score: Score? = none,
  tester: Tester = Tester(keeps_secrets: false),
  rng: Rng,
}
  claim @lumps.size <= 16
  claim @child.hand.waiting.is_empty()
  claim @child.hand.tool != :tester

pub fn World.new(width: Side, height: Side, recipe: Recipe, seed: u16) -> World {
  game = if recipe == :glass { Game.coloring_in } else { Game.gardening }
  poured(width, height, seed, game, (edit tray, edit rng) => recipe.prepare(edit tray, edit rng))
}

pub fn World.of_hunt(hunt: Hunt) -> World {
  // A hunt begins with no liquid, no finds and no score, and the child doesn't play.
  claim result.tray.acid_poured == 0 and result.tray.alkali_poured == 0
  claim every secret in result.secrets { not secret.is_found }
  claim result.tally == Score {} and result.score is none
  claim result.child.game == :hunting and not result.may_child_play
  claim result.tester.keeps_secrets

  var world = poured(
    hunt.width,
    hunt.height,
    hunt.seed,
    :hunting,
    (edit tray, edit _) => hiding.hide(edit tray, hunt),
  )
  world.tester = Tester(keeps_secrets: true)
  world.slivers = slivers.of(world.secrets, world.tray.grid())
  world
}

fn poured(
  width: Side,
  height: Side,
  seed: u16,
  game: Game,
  prepare: fn(edit Tray, edit Rng) -> List<Secret>,
) -> World {
  veins = grain.veins_of(Grid { width, height }, seed)
  var tray = Tray.new(width, height, (x, y) => grain.of_vein(veins[y * width + x]))
  var rng = random.new(seed)
  secrets = prepare(edit tray, edit rng)
  World {
    player: Hand(tray.size() / 2),
    child: Child(tray.size() / 2, game),
    fizz: Fizz(tray),
    tray,
    veins,
    secrets,
    rng,
  }
}

pub fn World.step(edit self) {
  // What becomes of the world. These are spelled out in world/promises.stet.
  claim adds_only_from_sources(old self, self)
  claim lands_drops_whole(old self, self)
  claim stays_at_rest(old self, self)
  claim needs_a_dropper_to_paint(old self, self)
  claim remembers_a_touch(old self, self)
  claim child_stands_aside(old self, self)
  claim only_drawing_sends_child_away(old self, self)
  claim child_stays_away(old self, self)
  claim keeps_tally(old self, self)
  claim takes_score_once(old self, self)
  claim stays_the_same_game(old self, self)

  // Liquid is poured in just these two places, once each.
  claim never uses Tray.pour except [World.land_drops, World.dissolve_lumps]
  claim World.land_drops.calls.size == 1 and World.dissolve_lumps.calls.size == 1

  // Only a hand uses a tool, and while the child is off, only the person's hand.
  claim loses_no_press(old self)
  claim needs_a_use_for_each_addition(old self, self)
  claim leaves_idle_hands_alone(old self)
  claim before World.apply(_, use, _) {
    last Hand.step returned uses and any made in uses { identical(made, use) }
  }

  claim before Hand.step(hand, _) {
    old @may_child_play or identical(hand, old @player) or hand.is_idle()
  }

  @move_hands()
  @land_drops()
  @dissolve_lumps()
  @surface.step(step_seconds)
  for _ in 0..spreads_per_step { @tray.spread() }
  @fizz.step(@tray, step_seconds, edit @rng)
  for edit secret in @secrets { secret.look_in(@tray) }
  @score = @score_now()
}

fn World.score_now(self) -> Score? {
  is_all_found = not @secrets.is_empty() and @secrets.all(secret => secret.is_found)
  if @score is none and is_all_found { @tally } else { @score }
}

pub fn World.give_player_a_turn(edit self) { @child.give_a_turn() }

// A tray that only the child has played with may be thrown out. One that a person touched never is,
// and nor is a hunt.
pub fn World.is_played_out(self) -> Bool {
  claim if @is_touched or not @player.is_idle() or @child.game == :hunting { not result }

  @child.is_bored() and not @is_touched and @player.is_idle()
}

pub fn World.hands(self) -> [Hand; 2] { [@child.hand, @player] }

// What the tester says, if a person is holding it over the jelly.
pub fn World.reading(self) -> Reading? {
  claim (result is not none)
    == (@player.tool == :tester and @player.is_present and @is_on_jelly(@player.at))

  // It's the reading of the cell at the tip, unless that's in a secret that a hunt has to keep.
  spec tip = @tray.index_under(@player.at)
  spec is_kept = @tester.keeps_secrets and not @tester.painted.has(tip) and any secret in @secrets {
    secret.outline.has(tip) and reach.is_untouched(secret, @tray)
  }

  claim if result is some(said) {
    said == (if is_kept { Reading.neither } else { reading.of(@tray.cells[tip]) })
  }

  // Nothing that the jelly has soaked up is ever kept back.
  claim if result is some(said) and @tray.cells[tip].balance != 0 {
    said == reading.of(@tray.cells[tip])
  }

  if @player.tool != :tester or not @player.is_present or not @is_on_jelly(@player.at) {
    return none
  }

  @tester.read(@tray, @secrets, @tray.index_under(@player.at))
}

fn World.is_on_jelly(self, at: Vec2) -> Bool {
  claim result == (at.x >= 0 and at.y >= 0 and at.x < @tray.size().x and at.y < @tray.size().y)

  0 <= at.x < F32(@tray.width) and 0 <= at.y < F32(@tray.height)
}
