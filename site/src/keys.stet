// The keyboard's shortcuts.
import widgets/shortcuts { Command }
import ./hand
import ./looking
import ./playback
import ./rules/district { Kind }
import ./session

pub type Order =
  | choose(Kind)
  | step(rows: Int, columns: Int)
  | flip_facing
  | let_go
  | next_turn
  | run
  | undo
  | look(turns: Int)

pub const commands: List<Command<Order>> = [
  Command { id: Order.choose(:farm), label: "Farm", keys: "1" },
  Command { id: Order.choose(:home), label: "Home", keys: "2" },
  Command { id: Order.choose(:dock), label: "Dock", keys: "3" },
  Command { id: Order.choose(:observatory), label: "Observatory", keys: "4" },
  Command { id: Order.flip_facing, label: "Other door", keys: "r" },
  Command { id: Order.next_turn, label: "Next turn", keys: "n" },
  Command { id: Order.run, label: "Run or pause", keys: "p" },
  Command { id: Order.undo, label: "Undo", keys: "z" },
  Command { id: Order.look(-1), label: "Look earlier", keys: "[" },
  Command { id: Order.look(1), label: "Look later", keys: "]" },
  Command { id: Order.step(-1, 0), label: "Aim north", keys: "up" },
  Command { id: Order.step(1, 0), label: "Aim south", keys: "down" },
  Command { id: Order.step(0, -1), label: "Aim west", keys: "left" },
  Command { id: Order.step(0, 1), label: "Aim east", keys: "right" },
  Command { id: Order.let_go, label: "Let go, or back to now", keys: "escape" },
]

var listener = shortcuts.Listener()

pub fn hear(key: KeyEvent) {
  order = @listener.press(key, commands) else return
  match order {
    :choose(kind) => hand.choose(kind)
    :step(rows, columns) => {
      hand.step(rows, columns)

      // Enter moors a district only while the board has the focus, so that it still presses
      // buttons.
      Window.focus("board")
    }
    :flip_facing => hand.flip_facing()
    :let_go => {
      if hand.subject is none { looking.come_back() }
      hand.let_go()
    }
    :next_turn => session.end_turn()
    :run => playback.toggle_running()

    // There's no Redo, so a key that's held mustn't take back the whole game.
    :undo => if not key.repeat { session.undo() }
    :look(turns) => looking.look_at(looking.turn_in_view + turns)
  }
}
