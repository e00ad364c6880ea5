// What this house's notebook says.
import ../rules/notebook { Notebook, record }
import ../rules/valve_notes { valve_notes }
import ./game
import ./knocks
import ./listening
import ./sketch

// A knock counts for nothing while it's first being heard.
live heard = knocks.struck.filter(knock => listening.first_hearing != knock)
live recordings = record(game.house, @heard)

pub live book = Notebook(game.wall, @recordings, sketch.drawing)
pub live on_valves = valve_notes(game.wall, @recordings)
