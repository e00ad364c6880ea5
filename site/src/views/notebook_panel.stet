// The plumber's notebook, which has a line for each knock.
import ../rules/fittings { Knock }
import ../rules/notebook as notebook_rules { Line }
import ../rules/wording { count_text, first_echo_text, knock_name, result_text, valve_note_text }
import ../state/game
import ../state/knocks
import ../state/listening
import ../state/notebook
import ./trace_chart { SmallTrace }

pub view Tally() {
  <div id="tally" class="paper">
    <h3>"Notebook"</h3>
    <p id="count">{count_text(notebook.book)}</p>
    <p id="current"><CurrentResult/></p>
  </div>
}

// The line for the knock on the big trace may be out of sight, so its result is repeated here.
view CurrentResult() {
  knock = listening.knock else return

  "{knock_name(game.wall, knock)}: "
  if notebook.book.place_of(knock) is some(place) {
    <Result line={notebook.book.lines[place]}/>
  } else {
    "Listening…"
  }
}

view Result(line: Line) {
  <span class="result" class.matches={line.difference is none}>{result_text(line)}</span>
}

pub view NotebookPanel() {
  <section id="notebook" class="paper" aria-label="Notebook">
    if not knocks.struck.is_empty() {
      <ol>
        for knock in knocks.struck key knock { <li><Entry knock={knock}/></li> }
      </ol>
    } else if not knocks.is_loading {
      <p class="purpose">
        "Each knock that you strike gets a line here, which says whether your drawing matches it. So you can see when mending one knock spoils another."
      </p>
    }
    if not notebook.notes.is_empty() {
      <ul aria-label="Notes on the valves">
        for note in notebook.notes key note {
          <li class="valve-note">{valve_note_text(game.wall, note)}</li>
        }
      </ul>
    }
  </section>
}

view Entry(knock: Knock) {
  <button
    class="plain entry"
    aria-current={listening.knock == knock}
    on.click={listening.recall(knock)}
  >
    <b class="name">{knock_name(game.wall, knock)}</b>
    if notebook.book.place_of(knock) is some(place) {
      line = notebook.book.lines[place]
      <span class="echo">{first_echo_text(line.traces.wall)}</span>
      <span class="small-trace"><SmallTrace traces={line.traces}/></span>
      <Result line={line}/>
      if notebook.book.first_to_mend() == place { <span class="mend">"Mend first"</span> }
    } else {
      <span class="echo">"Listening…"</span>
    }
  </button>
}
