// What outlasts any one tray: which is in play, the chosen tool, and whether the child may play.
// The tray in play follows the page's address.
import shading { Vec2 }
import ./address
import ./hunt { Hunt }
import ./layout
import ./link
import ./recipes { Recipe }
import ./tool { Tool }
import ./world { World }

pub var chosen_tool = Tool.juice
pub var may_child_play = true

// A damaged link gets an ordinary garden, with a message over it.
pub type Activity = following_recipe | damaged_link | making | hunting(Hunt)

// The page starts over whenever `tray_number` changes.
pub var activity = Activity.following_recipe
pub var tray_number = 1
pub live is_making = @activity is :making

var recipe = Recipe.garden

// Whether this tray is one that a person chose from the menu.
var is_asked_for = false

// The tray to play on. A hunt that's being made has none.
pub fn fresh_world(window: Vec2) -> World {
  if @activity is :hunting(opened) { return World.of_hunt(opened) }

  (width, height) = layout.tray_shape(window)
  var world = World.new(width, height, @recipe, u16(Random.below(65_536)))
  if @is_asked_for { world.give_player_a_turn() }
  world
}

pub fn pass_to(edit world: World) {
  // The page never throws out a tray that a person has touched, unless they ask.
  claim before follow_recipe(_) { not (old world).is_touched and (old world).player.is_idle() }

  (world.player.tool, world.may_child_play) = (@chosen_tool, @may_child_play)
  if world.is_played_out() { follow_recipe(recipes.after(@recipe), is_asked_for: false) }
}

// A step may have sent the child away.
pub fn take_from(world: World) { @may_child_play = world.may_child_play }

// While a hunt is being made, the tool and the switch wait for the next tray.
pub fn choose(tool: Tool) {
  if not @is_making { @chosen_tool = tool }
}

pub fn toggle_child() {
  if not @is_making { @may_child_play = not @may_child_play }
}

pub fn ask_for(choice: Recipe) { follow_recipe(choice, is_asked_for: true) }

pub fn begin_making() {
  address.clear()
  begin(:making)
}

// The maker's own tray is poured from the link, just as a friend's is.
pub fn hide(hunt: Hunt) {
  code = link.code_of(hunt)
  address.show(code)
  open_hunt(code)
}

fn follow_recipe(choice: Recipe, is_asked_for: Bool) {
  address.clear()
  (@recipe, @is_asked_for) = (choice, is_asked_for)
  begin(:following_recipe)
}

fn open_hunt(code: Str) {
  if link.hunt_of(code) is some(opened) {
    @may_child_play = false
    begin(:hunting(opened))
  } else {
    (@recipe, @is_asked_for) = (:garden, false)
    begin(:damaged_link)
  }
}

fn begin(next: Activity) { (@activity, @tray_number) = (next, @tray_number + 1) }

// A link that's opened in this very tab doesn't load the page again, and nor does Back.
task follow_address {
  loop {
    if address.code() is some(code) {
      open_hunt(code)
    } else if @activity is :hunting(_) | :damaged_link {
      follow_recipe(:garden, is_asked_for: false)
    }

    await Window.wait_for(["popstate"])
  }
}
