// What a player needs to know: a short version that's always in view, and a longer one.
import widgets/dialog
import widgets/shortcuts
import ../state/commands

pub view CribSheet() {
  <aside class="panel" aria-label="Rules of thumb">
    <ul class="signs">
      <Sign height={16} name="Cap or shut valve" sound="A peak: a bright ping"/>
      <Sign height={-16} name="Open end" sound="A dip: a hollow bonk"/>
      <Sign height={-9} name="Tee" sound="A small dip; the rest goes on"/>
    </ul>
    <p>
      <strong>"Bends are silent, but the old plumber had habits. "</strong>
      "He bent a pipe at most once between one end, tee or valve and the next, and he ran the capped branch dead straight."
    </p>
  </aside>
}

view Sign(height: Int, name: Str, sound: Str) {
  <li>
    <svg viewBox="-20 -20 40 40" aria-hidden="true">
      <path d="M-17 0h6C-3 0 -4 {-height} 0 {-height}S3 0 11 0h6"/>
    </svg>
    <span><strong>{name}</strong><br/>{sound}</span>
  </li>
}

pub view Handbook(on.close) {
  <dialog.Dialog class="handbook" aria-label="How to play" on.close={on.close()}>
    <h2 tabindex="-1" autofocus>"How to play"</h2>
    <ol>
      <li>
        <strong>"Knock. "</strong>
        "Tap an exposed end. Sound goes 1 m each beat, so something 3 m along the pipes answers at beat 6. Your listening cup covers the end that you knock on, and the others are open."
      </li>
      <li>
        <strong>"Draw. "</strong>
        "Chalk the pipes that would make those echoes. The real ones are all in one piece, with no loops and just one cap. They pass between rooms and floors, but never behind a window, a door or a fireplace. If you've taken hints, “Chalk the hints”, the wand beside “Hint”, adds the runs that they show to your drawing at no further cost."
      </li>
      <li>
        <strong>"Compare. "</strong>
        "Mend the earliest difference first, since later echoes may have bounced several times. Tap a valve to shut out all that's behind it."
      </li>
      <li>
        <strong>"Check your notebook. "</strong>
        "Each knock that you strike gets a line, which says whether your drawing matches it. Start with the one marked “Mend first”, and choose a line to put it back on the trace. Knock on one end with a valve open and then shut, and the notebook tells how far away that valve is. It costs no stars."
      </li>
      <li><strong>"Cut. "</strong>"You get one cut, and it has to be on the cap."</li>
    </ol>
    <details>
      <summary>"Keyboard"</summary>
      <p>
        "On the wall, the arrows move, Shift with an arrow draws or erases, and Enter taps. On the trace, Left and Right inspect each beat."
      </p>
      <shortcuts.Sheet commands={commands.available}/>
    </details>
    <button class="primary" on.click={on.close()}>"Back to work"</button>
  </dialog.Dialog>
}
