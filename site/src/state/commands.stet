// The keyboard's shortcuts.
import widgets/shortcuts { Command }
import ../rules/grid { Spot }
import ./game
import ./hand { Tool }
import ./listening

pub type Shortcut = knock(Spot) | turn(Spot) | pick_up(Tool) | undo | redo

const tool_commands: List<Command<Shortcut>> = [
  Command { id: :pick_up(:chalk), label: "Draw", keys: "p" },
  Command { id: :pick_up(:cloth), label: "Erase", keys: "e" },
  Command { id: :pick_up(:saw), label: "Cut", keys: "x" },
  Command { id: :undo, label: "Undo", keys: "mod+z" },
  Command { id: :redo, label: "Redo", keys: "mod+shift+z" },
]

pub live available =
  game.wall.ends.map(knock_command) + game.wall.valves.map(turn_command) + tool_commands

fn knock_command(end: Spot) -> Command<Shortcut> {
  name = game.wall.name_of(end)
  Command { id: :knock(end), label: "Knock on {name}", keys: name.lower_ascii() }
}

fn turn_command(valve: Spot) -> Command<Shortcut> {
  name = game.wall.name_of(valve)
  Command { id: :turn(valve), label: "Turn valve {name}", keys: name }
}

// Only Undo and Redo go on while their keys are held down.
pub fn run(shortcut: Shortcut, is_repeat: Bool) {
  if is_repeat and shortcut is not :undo | :redo { return }
  match shortcut {
    :knock(end) => listening.knock_on(end)
    :turn(valve) => listening.turn(valve)
    :pick_up(tool) => hand.pick_up(tool)
    :undo => game.undo_drawing()
    :redo => game.redo_drawing()
  }
}
