// The buttons below the tray.
import icons { Icon }
import widgets/menus
import ./address
import ./hunt { Hunt }
import ./link
import ./making
import ./recipes { Recipe }
import ./tool { Tool }
import ./world { World }

pub var chosen_tool = Tool.juice
var may_child_play = true

// A damaged link gets an ordinary garden, with a message over it.
pub type Activity = following_recipe | damaged_link | making | hunting(Hunt)

// The world starts over whenever `tray_number` changes.
pub var activity = Activity.following_recipe
pub var recipe = Recipe.garden
pub var tray_number = 1
pub live is_making = @activity is :making

// Whether this tray is one that a person chose from the menu.
pub var is_asked_for = false

pub fn pass_to(edit world: World) {
  // The page never throws out a tray that a person has touched, unless they ask.
  claim before pour_fresh(_) { not (old world).is_touched and (old world).player.is_idle() }

  (world.player.tool, world.may_child_play) = (@chosen_tool, @may_child_play)
  if world.is_played_out() { pour_fresh(recipes.after(@recipe), is_asked_for: false) }
}

// A step may have sent the child away.
pub fn take_from(world: World) { @may_child_play = world.may_child_play }

// While a hunt is being made, the tool and the switch wait for the next tray.
pub fn choose(tool: Tool) {
  if not @is_making { @chosen_tool = tool }
}

pub fn toggle_child() {
  if not @is_making { @may_child_play = not @may_child_play }
}

fn pour_fresh(choice: Recipe, is_asked_for: Bool) {
  address.clear()
  (@recipe, @is_asked_for) = (choice, is_asked_for)
  begin(:following_recipe)
}

fn begin(next: Activity) { (@activity, @tray_number) = (next, @tray_number + 1) }

pub fn begin_making() {
  address.clear()
  begin(:making)
}

// The maker's own tray is poured from the link, just as a friend's is.
pub fn hide(hunt: Hunt) {
  code = link.code_of(hunt)
  address.show(code)
  open_hunt(code)
}

fn open_hunt(code: Str) {
  if link.hunt_of(code) is some(opened) {
    @may_child_play = false
    begin(:hunting(opened))
  } else {
    (@recipe, @is_asked_for) = (:garden, false)
    begin(:damaged_link)
  }
}

// A link that's opened in this very tab doesn't load the page again, and nor does Back.
task follow_address {
  loop {
    if address.code() is some(code) {
      open_hunt(code)
    } else if @activity is :hunting(_) | :damaged_link {
      pour_fresh(:garden, is_asked_for: false)
    }

    await Window.wait_for(["popstate"])
  }
}

table icon_of(tool: Tool) -> icons.Drawing {
  :juice or :suds or :buffer => icons.pipette
  :slice                     => icons.citrus
  :bar                       => icons.bubbles
  :tester                    => icons.thermometer
}

pub view Tools() {
  <div class="tools" role="group" aria-label="Tools">
    for choice in Tool.all {
      <button
        class="tool tool-{choice.name}"
        aria-pressed={choice == @chosen_tool}
        data-tip={choice.hint}
        data-tip-side="top"
        on.click={choose(choice)}
      >
        <Icon name={icon_of(choice)}/>
        {choice.label}
      </button>
    }
  </div>
}

pub view FreshTray() {
  <menus.Menu aria-label="Fresh tray">
    view label() {
      <Icon name={icons.refresh_cw}/><span class="roomy-only">"Fresh tray"</span>
    }
    for choice in Recipe.all {
      <menus.MenuItem on.click={pour_fresh(choice, is_asked_for: true)}>
        {choice.label}
      </menus.MenuItem>
    }
    <menus.MenuItem on.click={making.open()}>"Make a hunt"</menus.MenuItem>
  </menus.Menu>
}

pub view ChildSwitch() {
  <button
    aria-label="Play by itself"
    aria-pressed={@may_child_play}
    disabled={@is_making}
    data-tip="A child takes a turn whenever you stop"
    data-tip-side="top"
    on.click={toggle_child()}
  >
    <Icon name={icons.hand}/>
    <span class="roomy-only">"Play by itself"</span>
  </button>
}
