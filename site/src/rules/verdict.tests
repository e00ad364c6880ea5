import ./grid { Heading, all_spots }
import ./helpers { laid, path }
import ./layout { pipe_between }
import ./solver { solutions }
import ./street { call_out, last_house }

// The branch could point either way, so this house is unfair.
const unfair = House.from_plan("""
  . . . . .

  A-+-+-+-B
      |
  . . * . .
  """)

fn verdict_with(paths: [List<Spot>]) -> Verdict {
  verdict_on(unfair, laid([path(0, 1, "rrrr")] + paths), unfair.wall.knock(Spot(0, 1), []))
}

expect verdict_with([path(2, 1, "d")]) == :matches
expect verdict_with([path(2, 1, "u")]) == :sounds_alike

test "a loose pipe is pointed out, even if it's a ring with no cap" {
  loose = path(6, 3, each("r", "rdlu"))
  expect verdict_with([path(2, 1, each("d", "u")), loose]) == :loose(laid([loose]).pipes)
}

test "in every house, a drawing that keeps the habit and sounds right is a match, and wins" {
  set_time_limit(120s)
  hundreds = each(0..=last_house / 100)
  for number in max(100 * hundreds, 1)..=min(100 * hundreds + 99, last_house) {
    real = call_out(number).house
    found = solutions(real)
    expect found.any(pipes => Set.of(pipes) == Set.of(real.plumbing.pipes))
    for pipes in found {
      drawing = House(real.wall, pipes, real.cap).plumbing
      expect verdict_on(real, drawing, real.wall.all_knocks()[0]) == :matches
    }
  }
}

fn advice_text(plan: Str, drawn: List<Spot>) -> Text {
  real = House.from_plan(plan)
  (drawing, knock) = (laid([drawn]), real.wall.knock(real.wall.ends[0], real.wall.valves))
  verdict_on(real, drawing, knock).advice(real, drawing, knock).text
}

test "the advice allows for a shut valve" {
  plan = """
    A . 1-*
    |   |
    +-+-+
    """
  expect advice_text(plan, [])
    .ends_with("Look for a cap or a shut valve 4 m from A, counting along the pipes.")
  expect advice_text(plan, path(0, 0, "rr"))
    .ends_with("You reach a shut valve 2 m from A, which may be too soon.")
}

// Returns each drawing that has one meter of pipe more or less than the real ones, with that meter.
fn near_misses(real: House) -> List<(Layout, Pipe)> {
  var misses = List<(Layout, Pipe)>()
  for spot in all_spots() {
    for heading in [Heading.right, Heading.down] {
      pipe = pipe_between(spot, spot.next(heading) else continue) else panic("not neighbors")
      var drawing = copy real.plumbing
      if drawing.pipes.has(pipe) {
        drawing.remove(pipe)
      } else if real.wall.lay(edit drawing, pipe) is not none {
        continue
      }

      misses.push((drawing, pipe))
    }
  }

  misses
}

table words_for_mistake(drawn: Fitting, real: Fitting) -> Str {
  :cap      | _    => "your pipe stops"
  :tee      | _    => "drawn a tee"
  :coupling | :cap => "look for a cap"
  :coupling | :tee => "look for a tee"
  _         | _    => panic("one meter of pipe can't make that mistake")
}

test "the advice names the mistake in any drawing that's wrong by one meter of pipe" {
  set_time_limit(120s)
  real = call_out(each(1..=8)).house
  for (drawing, pipe) in near_misses(real) {
    for knock in real.wall.all_knocks() {
      meters = real.plumbing.distances_from(knock.at, stopping_at: knock.shut_valves)
      mistake = [pipe.from, pipe.to]
          .filter(spot => meters.has(spot) and not knock.shut_valves.has(spot))
          .min_by(spot => meters.get(spot) else panic("it isn't reached"))
        else continue

      // Without its first meter, a drawing is as silent as a blank wall.
      if mistake == knock.at { continue }
      distance = meters.get(mistake) else panic("it isn't reached")
      advice = verdict_on(real, drawing, knock).advice(real, drawing, knock)
      expect advice.title == "The first difference is at beat {2 * distance}"
      expect advice.text.contains(" {distance} m from {real.wall.name_of(knock.at)}")
      (drawn, hidden) =
        (fitting_at(drawing, knock, mistake), fitting_at(real.plumbing, knock, mistake))
      expect advice.text.lower_ascii().contains(words_for_mistake(drawn, hidden))
    }
  }
}
