import widgets/dialog
import widgets/shortcuts
import widgets/toasts
import widgets/tooltips
import ./rules/job { Job }
import ./rules/progress { Progress }
import ./rules/wording { practice_note }
import ./state/commands
import ./state/game
import ./state/hand
import ./state/knocks
import ./state/listening
import ./state/saves
import ./state/speaker { Speaker, WebAudio }
import ./views/advice_panel { AdvicePanel, Afterword }
import ./views/board { Board }
import ./views/echo_panel { EchoPanel }
import ./views/handbook { CribSheet }
import ./views/masthead { Masthead }
import ./views/notebook_panel { NotebookPanel, Tally }
import ./views/outcome_panel { OutcomePanel }
import ./views/toolbar { Toolbar }

// By any route, each step that costs something needs a yes to its own question. A job refuses a
// hint that would cost a star unless it's agreed to.
claim before Job.apply(_, _, step) {
  match step {
    :cut(_) => dialog.confirm(title: "Cut the wall here?") returned true
    :start_again => dialog.confirm(title: "Start this house again?") returned true
    :take_hint(true) => dialog.confirm(title: "Take a hint?") returned true
    :take_hint(false) | :draw(_) => true
  }
}

// Only a stroke, or chalking the hints, replaces the drawing without asking.
claim never uses game.redraw except [hand.finish_stroke, hand.chalk_hints, game.wipe]
claim before game.wipe() { dialog.confirm(title: "Wipe the wall?") returned true }

// Nothing goes round those to write what's saved. Only knocks are kept in files.
claim never uses Storage.set except [
  game.apply,
  game.go_to,
  listening.toggle_mute,
  Storage.set_file,
]

// Older work is never saved over what a crash has taken, before that's been put back.
claim before Progress.apply(_, _, _, _) { saves.has_latest_work() returned true }
claim before Progress.go_to(_, _) { saves.has_latest_work() returned true }

// The notebook tells only what's been heard, so only playing a knock may enter it there.
claim never uses knocks.enter except [listening.play]

with Speaker = WebAudio {}

view Page() {
  var keys = shortcuts.Listener()

  <div
    class="page dark"
    on.keydown={
      if @keys.press(event, commands.available) is some(shortcut) {
        commands.run(shortcut, event.repeat)
      }
    }
  >
    <Masthead/>
    // A press on older work wouldn't mean the same once the latest is back.
    <main inert={not saves.has_latest_work()}>
      <section class="story">
        <h2>{game.call_out.name} " " <small>"{game.number} Solder Street"</small></h2>
        <p>{game.call_out.story}</p>
        if game.work.is_practice() and not game.is_cut { <p class="practice">{practice_note}</p> }
      </section>
      <div class="house">
        <Board/>
        if game.outcome is some(outcome) { <OutcomePanel outcome={outcome}/> } else { <Toolbar/> }
        <div class="crib"><CribSheet/></div>
      </div>
      <div class="bench">
        <div class="echoes"><EchoPanel/></div>
        if game.is_cut { <Afterword/> } else { <AdvicePanel/> }
      </div>
      <div class="pad"><Tally/><NotebookPanel/></div>
    </main>
    <dialog.ConfirmDialog/>
    <toasts.ToastList/>
    <tooltips.Tooltips/>
  </div>
}
