import icons { Icon }
import ../state/game
import ../state/hand
import ../state/questions

pub view Toolbar() {
  <div class="toolbar">
    <div class="segmented" role="group" aria-label="Tool">
      <button aria-pressed={hand.tool == :chalk} on.click={hand.pick_up(:chalk)}>
        <Icon name={icons.pencil}/>"Draw"
      </button>
      <button aria-pressed={hand.tool == :cloth} on.click={hand.pick_up(:cloth)}>
        <Icon name={icons.eraser}/>"Erase"
      </button>
    </div>
    <button
      class="ghost icon"
      aria-label="Undo"
      data-tip="Undo"
      disabled={not game.history.can_undo()}
      on.click={game.undo_drawing()}
    >
      <Icon name={icons.undo_2}/>
    </button>
    <button
      class="ghost icon"
      aria-label="Redo"
      data-tip="Redo"
      disabled={not game.history.can_redo()}
      on.click={game.redo_drawing()}
    >
      <Icon name={icons.redo_2}/>
    </button>
    <button
      class="ghost icon"
      aria-label="Wipe the wall"
      data-tip="Wipe the wall"
      disabled={game.work.drawing.pipes.is_empty()}
      on.click={questions.wipe()}
    >
      <Icon name={icons.trash_2}/>
    </button>
    <button
      class="ghost end"
      aria-label="Hint"
      data-tip={
        if game.work.hint_costs_star() {
          "Shows one real run of pipe. Taking any hints costs a star."
        } else {
          "Shows one real run of pipe."
        }
      }
      disabled={game.next_hint is none}
      on.click={questions.take_hint()}
    >
      <Icon name={icons.lightbulb}/><span class="wide-only">"Hint"</span>
    </button>
    <button
      class="ghost icon"
      aria-label="Chalk the hints"
      data-tip="Chalk the hints"
      disabled={not game.work.has_hints_to_chalk(game.house)}
      on.click={hand.chalk_hints()}
    >
      <Icon name={icons.wand_sparkles}/>
    </button>
    <button
      class="saw"
      aria-pressed={hand.tool == :saw}
      on.click={hand.pick_up(if hand.tool == :saw { :chalk } else { :saw })}
    >
      <Icon name={icons.crosshair}/>"Cut"
    </button>
  </div>
  <p class="tip">{tip_for(hand.tool)}</p>
}

table tip_for(tool: hand.Tool) -> Str {
  :chalk => "Drag from dot to dot to chalk a pipe. The dots are 1 m apart, and a dead end is a cap."
  :cloth => "Drag along a chalk line, or tap it between two dots, to rub it out."
  :saw   => "Tap the dot where you think the cap is."
}
