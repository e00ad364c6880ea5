// The house that's being visited, and the steps that can be taken there.
import extra/undo
import ../rules/grid { Spot }
import ../rules/job { Job, Step }
import ../rules/layout { Layout }
import ../rules/street { HouseNumber }
import ./saves

pub var history = undo.History<Layout>.new()

// This doesn't follow what's saved, so two tabs can be at different houses.
pub var number: HouseNumber = saves.last_visited

pub live call_out = street.call_out(@number)
pub live house = @call_out.house
pub live wall = @house.wall
pub live work = saves.jobs.get(@number) else Job()
pub live is_cut = @work.cut is not none
pub live outcome = @work.outcome(@house)

pub live next_hint = @work.next_hint(@house)
pub live hinted_runs = @work.shown_runs(@house)

fn apply(step: Step) { saves.take_step(@number, @house, step) }

pub fn redraw(drawing: Layout) {
  if drawing == @work.drawing { return }
  @history.record(@work.drawing)
  apply(:draw(drawing))
}

pub fn wipe() { redraw(Layout()) }

pub fn undo_drawing() {
  var drawing = @work.drawing
  if @history.undo(edit drawing) { apply(:draw(drawing)) }
}

pub fn redo_drawing() {
  var drawing = @work.drawing
  if @history.redo(edit drawing) { apply(:draw(drawing)) }
}

pub fn forget_undo() { @history.clear() }

pub fn take_hint(is_agreed: Bool) { apply(:take_hint(is_agreed)) }

pub fn cut(spot: Spot) { apply(:cut(spot)) }

pub fn start_again() {
  apply(:start_again)
  forget_undo()
}

pub fn go_to(chosen: HouseNumber) {
  @number = chosen
  saves.record_visit(chosen)
  forget_undo()
}
