// The row of houses to choose from.
import widgets/dialog
import ../rules/street { HouseNumber, house_name, last_house }
import ../state/game
import ../state/saves
import ../state/visits

const houses_in_a_block = 12

pub view StreetDialog(on.close) {
  var first: Int = game.number - (game.number - 1) % houses_in_a_block

  <dialog.Dialog class="street" aria-label="Solder Street" on.close={on.close()}>
    <h2>"Solder Street"</h2>
    <p>"Each of the first six houses teaches a trick of the trade. Call at any door you like."</p>
    <div class="houses">
      for place in @first..@first + houses_in_a_block {
        number = HouseNumber.of(place) else continue
        <HouseButton
          number={number}
          on.choose={
            visits.go_to(number)
            on.close()
          }
        />
      }
    </div>
    <div class="row">
      <button disabled={@first == 1} on.click={@first -= houses_in_a_block}>"Back"</button>
      <button
        disabled={@first + houses_in_a_block > last_house}
        on.click={@first += houses_in_a_block}
      >
        "Farther along"
      </button>
      <button class="end" on.click={on.close()}>"Close"</button>
    </div>
  </dialog.Dialog>
}

view HouseButton(number: HouseNumber, on.choose) {
  live stars = stars_at(number)

  <button class="plain door" aria-current={number == game.number} on.click={on.choose()}>
    <b>{number}</b>
    <span>{house_name(number)}</span>
    match @stars {
      none => <small>"To do"</small>
      some(0) => <small class="missed">"Missed"</small>
      some(count) => <small class="stars" role="img" aria-label={count.with_noun("star", "stars")}>
        "{"★".repeat(count)}{"☆".repeat(3 - count)}"
      </small>
    }
  </button>
}

fn stars_at(number: HouseNumber) -> Int? {
  work = try saves.jobs.get(number)
  work.best(street.call_out(number).house)
}
