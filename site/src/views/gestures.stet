// Turns the pointer's and the keyboard's events on the wall into taps and strokes.
import browser
import ../rules/grid { Heading, Spot }
import ../rules/layout { Pipe }
import ../state/game
import ../state/hand
import ../state/listening
import ../state/questions
import ./geometry { Point, middle_of, point_under }

// A press that moves less than this many meters is a tap.
const tap_slack = 0.35

// The picture of an end or a valve reaches this many meters from its middle.
const fixture_reach = 0.4

type Press { pointer: Int, origin: Point, is_drag: Bool = false }

var held: Press? = none

// A tap is acted on at the click that follows it. If it opened a dialog any sooner, a finger's
// click could land on that dialog's button.
var tapped: Point? = none

// The spot that the arrow keys have reached.
pub var cursor = Spot(5, 2)

// Two fingers are for zooming and moving the page, wherever they land. A finger's touchstart comes
// after its pointerdown, so this drops its own press too, and nothing is held until all have
// lifted.
task give_way_to_pinches {
  document.on_touchstart(event => if event.touches.size > 1 { cancel() }, passive: true)
}

pub fn press(event: PointerEvent) {
  if event.button != 0 { return }

  // One pointer takes over from another, as a pen may from the mouse.
  cancel()
  origin = point_under(event)
  if origin.is_on_wall() { @held = Press { pointer: event.id, origin } }
}

pub fn move(event: PointerEvent) {
  current = @held else return
  if current.pointer != event.id { return }

  point = point_under(event)
  if not current.is_drag and point.distance_to(current.origin) > tap_slack {
    @held = Press { ..current, is_drag: true }
    hand.begin_stroke(current.origin.nearest_spot())
  }

  hand.extend_stroke(point.nearest_spot())
}

pub fn release(event: PointerEvent) {
  current = @held else return
  if current.pointer != event.id { return }

  @held = none
  if current.is_drag { hand.finish_stroke() } else { @tapped = current.origin }
}

pub fn click() {
  point = @tapped.take() else return
  if line_to_rub_out(point) is some(pipe) {
    hand.toggle(pipe)
  } else {
    tap(point.nearest_spot(), gap: point.gap())
  }
}

// A fixture takes the taps that just miss it, but not from the cloth on a line that shows there.
fn line_to_rub_out(point: Point) -> Pipe? {
  if hand.tool != :cloth or game.is_cut { return none }
  if point.distance_to(middle_of(point.nearest_spot())) <= fixture_reach { return none }
  pipe = try point.gap()
  if game.work.drawing.pipes.has(pipe) { pipe } else { none }
}

// `gap` is the place for a pipe that the tap fell on, if any.
fn tap(spot: Spot, gap: Pipe? = none) {
  if game.wall.ends.has(spot) {
    listening.knock_on(spot)
  } else if game.wall.valves.has(spot) {
    listening.turn(spot)
  } else if hand.tool == :saw and not game.is_cut {
    questions.cut_at(spot)
  } else if gap is some(pipe) {
    hand.toggle(pipe)
  }
}

pub fn cancel() {
  @held = none
  @tapped = none
  hand.abandon_stroke()
}

pub fn press_key(event: KeyEvent) {
  if event.alt or event.ctrl or event.meta { return }
  match event.key {
    "ArrowUp" => step(:up, event.shift)
    "ArrowRight" => step(:right, event.shift)
    "ArrowDown" => step(:down, event.shift)
    "ArrowLeft" => step(:left, event.shift)
    "Enter" | " " => if not event.repeat { tap(@cursor) }
    "Escape" => cancel()
    else => return
  }

  event.prevent_default()
}

fn step(heading: Heading, is_drawing: Bool) {
  next = @cursor.next(heading) else return
  if is_drawing {
    hand.begin_stroke(@cursor)
    hand.extend_stroke(next)
    hand.finish_stroke()
  }

  @cursor = next
}
