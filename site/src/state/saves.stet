// How the browser keeps the work on every house.
import storage
import widgets/toasts
import ../rules/house { House }
import ../rules/job { Step }
import ../rules/progress { Progress }
import ../rules/street { HouseNumber }
import ./game

// Earlier versions of the page saved here. It's only read, as the starting point for `current`.
live earlier = storage.slot("knock-on-the-pipes", Progress())

// The area `:unsent` is the one that outlasts a crash. Undo is forgotten when another tab saves, so
// that it can't erase that tab's work.
live current = storage.slot(
  "knock-on-the-pipes.work",
  @earlier.value,
  area: :unsent,
  on.outside_change: game.forget_undo(),
)

pub live jobs = @current.value.jobs
pub live last_visited = @current.value.last_visited

var has_storage_answered = false

// After a crash the page opens with older work, and the latest is put back a moment later. This is
// a function, and not a public var, so that the claims in app.stet can ask what it returned.
pub fn has_latest_work() -> Bool { @has_storage_answered }

// Storage gives no sign that the work is back, but it answers for no file until then, which
// test/crash.mjs checks. So this asks for a file that doesn't exist, just to wait for the answer.
task wait_for_storage {
  _ = await Storage.get_file("knock-on-the-pipes.no-such-file")
  @has_storage_answered = true
}

pub fn take_step(number: HouseNumber, house: House, step: Step) {
  if has_latest_work() { @current.change(it => it.apply(number, house, step)) }
}

pub fn record_visit(number: HouseNumber) {
  if has_latest_work() { @current.change(it => it.go_to(number)) }
}

// What an earlier version saved matters only until there's newer work.
live is_unreadable = @current.is_unreadable or (@current.found is none and @earlier.is_unreadable)

task report_unreadable_work {
  run while @is_unreadable

  toasts.show(
    "Your saved work couldn't be read. It has been set aside, and you can play on.",
    kind: :error,
    duration: 0s,
  )
}
