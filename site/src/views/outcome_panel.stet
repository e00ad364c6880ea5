// Says what the cut found.
import icons { Icon }
import ../rules/job { Find, Outcome }
import ../rules/street { HouseNumber }
import ../rules/wording { practice_note }
import ../state/game
import ../state/questions
import ../state/saves
import ../state/visits

pub view OutcomePanel(outcome: Outcome) {
  is_found = outcome.find == :cap

  // It can't take the focus while the page is opening, so the key draws it again afterward.
  <section
    id="outcome"
    key={saves.has_latest_work()}
    class="panel"
    class.found={is_found}
    tabindex="-1"
    autofocus
  >
    <h3>{headline(outcome.find)}</h3>
    if is_found {
      <ul>
        <Star is_earned={true} label="Found the cap"/>
        if not outcome.is_practice {
          <Star is_earned={outcome.drawing_matches} label="Matched every echo"/>
          <Star is_earned={outcome.is_unaided} label="Took no hints"/>
        }
      </ul>
    } else if game.work.cut is some(cut) {
      <p>
        "The cap was {cut.distance_to(game.house.cap)} m away, counting along rows and columns."
      </p>
    }
    if outcome.is_practice { <p>{practice_note}</p> }
    <div class="row">
      if HouseNumber.of(game.number + 1) is some(next) {
        <button class="primary" on.click={visits.go_to(next)}>"Next house"</button>
      }
      <button on.click={questions.start_again()}>"Plaster over and start again"</button>
    </div>
  </section>
}

table headline(find: Find) -> Str {
  :cap       => "There it is!"
  :live_pipe => "Fetch a bucket: that pipe was full"
  :nothing   => "Nothing but lath and mouse dust"
}

view Star(is_earned: Bool, label: Str) {
  <li class.earned={is_earned}>
    <Icon name={icons.star}/>
    if not is_earned { <span class="sr-only">"Not earned: "</span> }
    {label}
  </li>
}
