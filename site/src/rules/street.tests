import codec
import sha256
import ./comparison { telling_knock }
import ./echoes { trace_of }
import ./fairness { is_fair, runs_of_length }
import ./grid { Heading, Spot, all_spots }
import ./job { hint_runs }
import ./layout { Layout, Pipe, pipes_along }
import ./runs { connected_runs, crooked_run, is_capped }

test "every house on the street is fair, and has just one cap" {
  set_time_limit(120s)
  for number in 1..=last_house {
    house = call_out(number).house
    expect is_fair(house)
    expect all_spots().filter(spot => is_capped(house.wall, house.plumbing, spot)) == [house.cap]

    // A tap on a fixture or an obstacle doesn't cut.
    expect not house.wall.has_fixture(house.cap) and house.wall.obstacle_at(house.cap) is none
  }
}

fn spelled(spots: [Spot]) -> Text { spots.map(spot => "{spot.column},{spot.row}").join(" ") }

// Everything that saved work relies on. A job saves its hints by their places, so their order
// matters, though the order of the pipes doesn't.
fn survey(house: House) -> Text {
  [
    spelled(house.wall.ends),
    spelled(house.wall.valves),
    spelled(all_spots().filter(spot => house.wall.obstacle_at(spot) is not none)),
    spelled([house.cap]),
    house.plumbing.pipes.map(pipe => spelled([pipe.from, pipe.to])).sorted().join(";"),
    hint_runs(house).map(run => spelled(run.spots)).join(";"),
  ].join("/")
}

fn fingerprint(first: HouseNumber, last: HouseNumber) -> Text {
  var surveys = ""
  for number in first..=last { surveys.add("{survey(call_out(number).house)}\n") }
  codec.hex(sha256.sha256(surveys)[..8])
}

// Saved work knows a house only by its number. If one of these fails, pipes have moved under
// people's drawings, so undo that change, and don't just write down the new fingerprint.
test fingerprint {
  1, 6     => "12ed182bcaf8b1b7"
  7, 99    => "ba8eaf333ff3c8e2"
  100, 199 => "e566c91480ac2488"
  200, 299 => "355f9152f01e97c8"
  300, 399 => "5e96a8a37cdea76a"
  400, 499 => "0199b448733b4728"
  500, 599 => "c12387b7d39cb473"
  600, 699 => "3fcd5169cf38868d"
  700, 799 => "f85af13a24012b71"
  800, 899 => "633840fd4dc33236"
  900, 999 => "b2040d8803a5c37b"
}

fn echo_count(house: House, shut: [Spot]) -> Int {
  trace_of(house.plumbing, house.wall.knock(house.wall.ends[0], shut)).echo_beats().size
}

test "the stories are true" {
  laundry = call_out(4).house
  expect echo_count(laundry, laundry.wall.valves) * 2 < echo_count(laundry, [])

  hush_hall = call_out(5).house
  from_a = trace_of(hush_hall.plumbing, hush_hall.wall.all_knocks()[0])
  expect from_a.strengths.all(strength => strength <= 0)
}

// Returns the caps of a drawing, if it can be drawn, keeps the habit and sounds right.
fn convincing_caps(house: House, pipes: [Pipe]) -> List<Spot> {
  var drawing = Layout()
  for pipe in pipes {
    if house.wall.lay(edit drawing, pipe) is not none { return [] }
  }

  if crooked_run(house.wall, drawing) is not none or telling_knock(house, drawing) is not none {
    return []
  }

  all_spots().filter(spot => is_capped(house.wall, drawing, spot))
}

// Tries every straight branch from one tee.
fn caps_from(house: House, main: List<Pipe>, tee: Spot) -> List<Spot> {
  var caps = List<Spot>()
  for heading in Heading.all {
    for meters in 1..=10 {
      branch = tee.line(heading, meters) else break
      caps += convincing_caps(house, main + pipes_along(branch))
    }
  }

  caps
}

// `is_fair` tries other places for runs of the true lengths. These two try other lengths, by ear.
test "no other branch off the true pipes sounds right" {
  set_time_limit(120s)
  house = call_out(each(2..=12)).house
  main = connected_runs(house.wall, house.plumbing).filter(run => run.finish() != house.cap)
  pipes = main.flat_map(run => pipes_along(run.spots))
  caps = main.flat_map(run => run.spots.flat_map(tee => caps_from(house, pipes, tee)))
  expect Set.of(caps) == Set.of([house.cap])
}

test "with two ends, no other place for the tee leads to another cap" {
  set_time_limit(120s)
  house = call_out(each(2, 3, 5)).house
  var caps = List<Spot>()
  for tee in all_spots().filter(spot => not house.wall.has_fixture(spot)) {
    ways = house.wall.ends.map(
      end => runs_of_length(end, end.distance_to(tee)).filter(run => run.finish() == tee)
    )
    for from_a in ways[0] {
      for from_b in ways[1] {
        caps += caps_from(house, pipes_along(from_a.spots) + pipes_along(from_b.spots), tee)
      }
    }
  }

  expect Set.of(caps) == Set.of([house.cap])
}
