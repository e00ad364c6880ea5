// The causes are tested by the advice that's made from them.
import ./grid { Heading, all_spots }
import ./helpers { laid, path }
import ./house { House }
import ./layout { Pipe, pipe_between }
import ./street { call_out }
import ./verdict { verdict_on }
import ./wording { advice_on }

fn advice_text(plan: Str, drawn: List<Spot>) -> Text {
  real = House.from_plan(plan)
  (drawing, knock) = (laid([drawn]), real.wall.knock(real.wall.ends[0], real.wall.valves))
  advice_on(verdict_on(real, drawing, knock), real, drawing, knock).text
}

test "the advice allows for a shut valve" {
  plan = """
    A . 1-*
    |   |
    +-+-+
    """
  expect advice_text(plan, [])
    .ends_with("Look for a cap or a shut valve 4 m from A, counting along the pipes.")
  expect advice_text(plan, path(0, 0, "rr"))
    .ends_with("You reach a shut valve 2 m from A, which may be too soon.")
}

// Returns each drawing that has one meter of pipe more or less than the real ones, with that meter.
fn near_misses(real: House) -> List<(Layout, Pipe)> {
  var misses = List<(Layout, Pipe)>()
  for spot in all_spots() {
    for heading in [Heading.right, Heading.down] {
      pipe = pipe_between(spot, spot.next(heading) else continue) else panic("not neighbors")
      var drawing = copy real.plumbing
      if drawing.pipes.has(pipe) {
        drawing.remove(pipe)
      } else if real.wall.lay(edit drawing, pipe) is not none {
        continue
      }

      misses.push((drawing, pipe))
    }
  }

  misses
}

table words_for_mistake(drawn: Fitting, real: Fitting) -> Str {
  :cap      | _    => "your pipe stops"
  :tee      | _    => "drawn a tee"
  :coupling | :cap => "look for a cap"
  :coupling | :tee => "look for a tee"
  _         | _    => panic("one meter of pipe can't make that mistake")
}

test "the advice names the mistake in any drawing that's wrong by one meter of pipe" {
  set_time_limit(120s)
  real = call_out(each(1..=8)).house
  for (drawing, pipe) in near_misses(real) {
    for knock in real.wall.all_knocks() {
      meters = real.plumbing.distances_from(knock.at, stopping_at: knock.shut_valves)
      mistake = [pipe.from, pipe.to]
          .filter(spot => meters.has(spot) and not knock.shut_valves.has(spot))
          .min_by(spot => meters.get(spot) else panic("it isn't reached"))
        else continue

      // Without its first meter, a drawing is as silent as a blank wall.
      if mistake == knock.at { continue }
      distance = meters.get(mistake) else panic("it isn't reached")
      advice = advice_on(verdict_on(real, drawing, knock), real, drawing, knock)
      expect advice.title == "The first difference is at beat {2 * distance}"
      expect advice.text.contains(" {distance} m from {real.wall.name_of(knock.at)}")
      (drawn, hidden) =
        (fitting_at(drawing, knock, mistake), fitting_at(real.plumbing, knock, mistake))
      expect advice.text.lower_ascii().contains(words_for_mistake(drawn, hidden))
    }
  }
}
