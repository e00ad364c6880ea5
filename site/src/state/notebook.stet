// What this house's notebook says: its lines, and its notes on the valves.
import ../rules/notebook { Notebook, record }
import ../rules/valve_notes { valve_notes }
import ./game
import ./hand
import ./knocks
import ./listening

// A knock counts for nothing while it's first being heard.
live heard = knocks.struck.filter(knock => listening.first_hearing != knock)
live recordings = record(game.house, @heard)

pub live book = Notebook(game.wall, @recordings, hand.drawing)
pub live notes = valve_notes(game.wall, @recordings)
