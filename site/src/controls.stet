// The buttons below the tray.
import icons { Icon }
import ./tool { Tool }

pub var chosen_tool = Tool.juice

table icon_of(tool: Tool) -> icons.Drawing { :juice or :suds or :buffer => icons.pipette }

pub view Tools() {
  <div class="tools" role="group" aria-label="Tools">
    for choice in Tool.all {
      <button
        class="tool tool-{choice.name}"
        aria-pressed={choice == @chosen_tool}
        data-tip={choice.hint}
        data-tip-side="top"
        on.click={@chosen_tool = choice}
      >
        <Icon name={icon_of(choice)}/>
        {choice.label}
      </button>
    }
  </div>
}
