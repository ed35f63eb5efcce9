// The buttons below the tray.
import icons { Icon }
import widgets/menus
import ./recipes { Recipe }
import ./tool { Tool }
import ./world { World }

pub var chosen_tool = Tool.juice
var may_child_play = true

// The world starts over whenever `tray_number` changes.
pub var recipe = Recipe.garden
pub var tray_number = 1

// Whether this tray is one that a person chose from the menu.
pub var is_asked_for = false

pub fn pass_to(edit world: World) {
  // The page never throws out a tray that a person has touched, unless they ask.
  claim before pour_fresh(_) { not (old world).is_touched and (old world).player.is_idle() }

  (world.player.tool, world.may_child_play) = (@chosen_tool, @may_child_play)
  if world.is_played_out() { pour_fresh(recipes.after(@recipe), is_asked_for: false) }
}

// A step may have sent the child away.
pub fn take_from(world: World) { @may_child_play = world.may_child_play }

pub fn choose(tool: Tool) { @chosen_tool = tool }

pub fn toggle_child() { @may_child_play = not @may_child_play }

fn pour_fresh(choice: Recipe, is_asked_for: Bool) {
  (@recipe, @is_asked_for, @tray_number) = (choice, is_asked_for, @tray_number + 1)
}

table icon_of(tool: Tool) -> icons.Drawing {
  :juice or :suds or :buffer => icons.pipette
  :slice                     => icons.citrus
  :bar                       => icons.bubbles
}

pub view Tools() {
  <div class="tools" role="group" aria-label="Tools">
    for choice in Tool.all {
      <button
        class="tool tool-{choice.name}"
        aria-pressed={choice == @chosen_tool}
        data-tip={choice.hint}
        data-tip-side="top"
        on.click={choose(choice)}
      >
        <Icon name={icon_of(choice)}/>
        {choice.label}
      </button>
    }
  </div>
}

pub view FreshTray() {
  <menus.Menu aria-label="Fresh tray">
    view label() {
      <Icon name={icons.refresh_cw}/><span class="roomy-only">"Fresh tray"</span>
    }
    for choice in Recipe.all {
      <menus.MenuItem on.click={pour_fresh(choice, is_asked_for: true)}>
        {choice.label}
      </menus.MenuItem>
    }
  </menus.Menu>
}

pub view ChildSwitch() {
  <button
    aria-label="Play by itself"
    aria-pressed={@may_child_play}
    data-tip="A child takes a turn whenever you stop"
    data-tip-side="top"
    on.click={toggle_child()}
  >
    <Icon name={icons.hand}/>
    <span class="roomy-only">"Play by itself"</span>
  </button>
}
