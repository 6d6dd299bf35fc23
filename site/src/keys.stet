// The keyboard's shortcuts.
import widgets/shortcuts { Command }
import ./game
import ./pointer

pub type Order = go | turn(degrees: Int) | hurry(speed: Int) | call_off

pub const commands: List<Command<Order>> = [
  Command { id: Order.go, label: "Yank, or go on", keys: "y" },
  Command { id: Order.turn(-1), label: "Turn 1° counterclockwise", keys: "left" },
  Command { id: Order.turn(1), label: "Turn 1° clockwise", keys: "right" },
  Command { id: Order.turn(-10), label: "Turn 10° counterclockwise", keys: "shift+left" },
  Command { id: Order.turn(10), label: "Turn 10° clockwise", keys: "shift+right" },
  Command { id: Order.hurry(2), label: "A little faster", keys: "up" },
  Command { id: Order.hurry(-2), label: "A little slower", keys: "down" },
  Command { id: Order.hurry(20), label: "Much faster", keys: "shift+up" },
  Command { id: Order.hurry(-20), label: "Much slower", keys: "shift+down" },
  Command { id: Order.call_off, label: "Call off a drag", keys: "escape" },
]

var listener = shortcuts.Listener()

pub fn press(event: KeyEvent) {
  order = @listener.press(event, commands) else return
  match order {
    // A key that's held down would otherwise spend one yank after another.
    :go => if not event.repeat { game.go_on() }
    :turn(degrees) => game.take_aim(game.aim.adjusted(turn: degrees))
    :hurry(speed) => game.take_aim(game.aim.adjusted(faster: speed))
    :call_off => pointer.cancel()
  }
}
