// The tool in the player's hand, and what it's doing to the wall.
import widgets/dialog
import widgets/toasts
import ../rules/grid { Spot }
import ../rules/layout { Pipe }
import ../rules/stroke { Stroke }
import ../rules/wording { refusal_text }
import ./game
import ./speaker { Speaker }

pub type Tool = chalk | cloth | saw

pub var tool = Tool.chalk

// A stroke is only shown until it's finished, so one that's interrupted leaves no mark.
var unfinished: Stroke? = none

pub live drawing = if @unfinished is some(it) {
  it.applied_to(game.work.drawing, game.wall).drawing
} else {
  game.work.drawing
}

pub fn pick_up(chosen: Tool) {
  abandon_stroke()
  @tool = chosen
}

pub fn begin_stroke(start: Spot, is_erasing: Bool = false) {
  if game.is_cut or @tool == :saw { return }
  @unfinished = Stroke(start, is_erasing: is_erasing or @tool == :cloth)
}

pub fn extend_stroke(target: Spot) {
  if edit @unfinished is some(it) { it.extend_to(target) }
}

pub fn abandon_stroke() { @unfinished = none }

pub fn finish_stroke() {
  finished = @unfinished.take() else return
  redrawn = finished.applied_to(game.work.drawing, game.wall)
  game.redraw(redrawn.drawing)
  if redrawn.refusal is some(refusal) { toasts.show(refusal_text(refusal), duration: 3s) }
}

pub fn chalk_hints() {
  // It saves nothing but a drawing, asks nothing, and neither makes nor stops a sound.
  claim never uses Storage.set except [game.redraw]
  claim never uses dialog.confirm
  claim never uses Speaker

  redrawn = game.work.with_hints_chalked(game.house)
  game.redraw(redrawn.drawing)
  if redrawn.refusal is some(refusal) {
    toasts.show("Your own chalk is in the way of a hint. {refusal_text(refusal)}", duration: 8s)
  }
}

pub fn toggle(pipe: Pipe) {
  begin_stroke(pipe.from, is_erasing: game.work.drawing.pipes.has(pipe))
  extend_stroke(pipe.to)
  finish_stroke()
}
