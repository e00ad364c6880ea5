// The knocks that have been struck at each house, which the browser keeps.
import storage
import ../rules/fittings { Knock }
import ../rules/notebook { knocks_in_order, saved_name }
import ./game

// These are apart from the rest of the work, so a knock costs no tab its Undo. Each has a record of
// its own, so two tabs can't save over each other. A record's name says all that there is to know.
live saved = storage.records<Bool>("knock-on-the-pipes.knocks")

pub live is_loading = @saved.is_loading
pub live struck = knocks_in_order(game.wall).filter(knock => is_saved(knock))

fn is_saved(knock: Knock) -> Bool {
  name = saved_name(game.number, game.wall, knock)
  @saved.all.has(name) or @saved.unreadable.has(name)
}

pub fn enter(knock: Knock) { @saved.set(saved_name(game.number, game.wall, knock), true) }
