// What the keyboard can do. The same list fills the help sheet. The chart's own keys are in
// hand.stet.
import widgets/shortcuts { Command }
import ./hand { Tool }
import ./session

pub type Order = pick_up(Tool) | earlier | later | pause | hurry | undo | close_service | help

pub const commands: List<Command<Order>> = [
  Command { id: :pick_up(:look), label: "Look around", keys: "1" },
  Command { id: :pick_up(:slow), label: "Paint a 10 knot zone", keys: "2" },
  Command { id: :pick_up(:gentle), label: "Paint a 14 knot zone", keys: "3" },
  Command { id: :pick_up(:lane), label: "Draw a lane", keys: "4" },
  Command { id: :pick_up(:eraser), label: "Erase", keys: "5" },
  Command { id: :earlier, label: "Go back in the calendar", keys: "[" },
  Command { id: :later, label: "Go on in the calendar", keys: "]" },
  Command { id: :pause, label: "Pause", keys: "p" },
  Command { id: :hurry, label: "Fast forward", keys: "f" },
  Command { id: :undo, label: "Undo", keys: "mod+z" },
  Command { id: :close_service, label: "Close the open service", keys: "escape" },
  Command { id: :help, label: "How it works", keys: "?" },
]

pub var shows_help = false
var listener = shortcuts.Listener()

pub fn show_help(is_shown: Bool) { @shows_help = is_shown }

pub fn press(event: KeyEvent) {
  if @listener.press(event, commands) is some(order) {
    carry_out(order)
  } else {
    hand.follow_key(event)
  }
}

fn carry_out(order: Order) {
  match order {
    :pick_up(tool) => hand.pick_up(tool)
    :earlier => session.shift_period(-1)
    :later => session.shift_period(1)
    :pause => session.toggle(:paused)
    :hurry => session.toggle(:fast)
    :undo => session.undo_last()
    :close_service => session.set_open_line(none)
    :help => @shows_help = true
  }
}
