// The keyboard's shortcuts.
import widgets/shortcuts { Command, Listener }
import ./help
import ./session
import ./tool { Tool }

pub type Order = choose(Tool) | toggle_child | explain

pub const commands: List<Command<Order>> = [
  Command { id: Order.choose(:juice), label: Tool.juice.label, keys: "1" },
  Command { id: Order.choose(:suds), label: Tool.suds.label, keys: "2" },
  Command { id: Order.choose(:buffer), label: Tool.buffer.label, keys: "3" },
  Command { id: Order.choose(:slice), label: Tool.slice.label, keys: "4" },
  Command { id: Order.choose(:bar), label: Tool.bar.label, keys: "5" },
  Command { id: Order.choose(:tester), label: Tool.tester.label, keys: "6" },
  Command { id: Order.toggle_child, label: "Play by itself", keys: "p" },
  Command { id: Order.explain, label: "How it works", keys: "?" },
]

var listener = Listener()

pub fn press(event: KeyEvent) {
  if event.repeat { return }
  order = @listener.press(event, commands) else return
  match order {
    :choose(tool) => session.choose(tool)
    :toggle_child => session.toggle_child()
    :explain => help.open()
  }
}
