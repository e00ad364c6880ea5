// The house that's being visited, and the work on every house, which the browser keeps.
import storage
import extra/undo
import widgets/toasts
import ../rules/grid { Spot }
import ../rules/job { Job, Step }
import ../rules/layout { Layout }
import ../rules/progress { Progress }
import ../rules/street { HouseNumber }

pub var history = undo.History<Layout>.new()

// Earlier versions of the page saved here. It's only read, as the starting point for `progress`.
live earlier_progress = storage.slot("knock-on-the-pipes", Progress())

// The area `:unsent` is the one that outlasts a crash. Undo is forgotten when another tab saves, so
// that it can't erase that tab's work.
live progress = storage.slot(
  "knock-on-the-pipes.work",
  @earlier_progress.value,
  area: :unsent,
  on.outside_change: @history.clear(),
)

// After a crash the page opens with older work, and the latest is put back a moment later. Storage
// does that before it answers for any file, which test/crash.mjs checks.
pub var is_opening = true

task wait_for_latest_work {
  _ = await Storage.get_file("knock-on-the-pipes.work")
  @is_opening = false
}

fn has_latest_work() -> Bool { not @is_opening }

// What an earlier version saved matters only until there's newer work.
live is_unreadable =
  @progress.is_unreadable or (@progress.found is none and @earlier_progress.is_unreadable)

task report_unreadable_work {
  run while @is_unreadable

  toasts.show(
    "Your saved work couldn't be read. It has been set aside, and you can play on.",
    kind: :error,
    duration: 0s,
  )
}

// This doesn't follow what's saved, so two tabs can be at different houses.
pub var number: HouseNumber = @progress.value.last_visited

pub live call_out = street.call_out(@number)
pub live house = @call_out.house
pub live wall = @house.wall
pub live jobs = @progress.value.jobs
pub live work = @jobs.get(@number) else Job()
pub live is_cut = @work.cut is not none
pub live outcome = @work.outcome(@house)

pub live next_hint = @work.next_hint(@house)
pub live hinted_runs = @work.shown_runs(@house)

fn apply(step: Step) {
  if not has_latest_work() { return }
  (here, visited) = (@number, @house)
  @progress.change(it => it.apply(here, visited, step))
}

pub fn redraw(drawing: Layout) {
  if drawing == @work.drawing { return }
  @history.record(@work.drawing)
  apply(:draw(drawing))
}

pub fn wipe() { redraw(Layout()) }

pub fn undo_drawing() {
  var drawing = @work.drawing
  if @history.undo(edit drawing) { apply(:draw(drawing)) }
}

pub fn redo_drawing() {
  var drawing = @work.drawing
  if @history.redo(edit drawing) { apply(:draw(drawing)) }
}

pub fn take_hint(is_agreed: Bool) { apply(:take_hint(is_agreed)) }

pub fn cut(spot: Spot) { apply(:cut(spot)) }

pub fn start_again() {
  apply(:start_again)
  @history.clear()
}

pub fn go_to(chosen: HouseNumber) {
  @number = chosen
  if has_latest_work() { @progress.change(it => it.go_to(chosen)) }
  @history.clear()
}
