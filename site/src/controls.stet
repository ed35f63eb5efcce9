// The buttons below the tray. What they choose is kept in session.stet.
import icons { Icon }
import widgets/menus
import ./making
import ./recipes { Recipe }
import ./session
import ./tool { Tool }

table icon_of(tool: Tool) -> icons.Drawing {
  :juice or :suds or :buffer => icons.pipette
  :slice                     => icons.citrus
  :bar                       => icons.bubbles
  :tester                    => icons.thermometer
}

pub view Tools() {
  <div class="tools" role="group" aria-label="Tools">
    for choice in Tool.all {
      <button
        class="tool tool-{choice.name}"
        aria-pressed={choice == session.chosen_tool}
        data-tip={choice.hint}
        data-tip-side="top"
        on.click={session.choose(choice)}
      >
        <Icon name={icon_of(choice)}/>
        {choice.label}
      </button>
    }
  </div>
}

pub view FreshTray() {
  <menus.Menu aria-label="Fresh tray">
    view label() {
      <Icon name={icons.refresh_cw}/><span class="roomy-only">"Fresh tray"</span>
    }
    for choice in Recipe.all {
      <menus.MenuItem on.click={session.ask_for(choice)}>{choice.label}</menus.MenuItem>
    }
    <menus.MenuItem on.click={making.open()}>"Make a hunt"</menus.MenuItem>
  </menus.Menu>
}

pub view ChildSwitch() {
  <button
    aria-label="Play by itself"
    aria-pressed={session.may_child_play}
    disabled={session.is_making}
    data-tip="A child takes a turn whenever you stop"
    data-tip-side="top"
    on.click={session.toggle_child()}
  >
    <Icon name={icons.hand}/>
    <span class="roomy-only">"Play by itself"</span>
  </button>
}
