import ./helpers { laid, path }
import ./street { call_out, last_house }

const bakery = call_out(2).house

fn after(steps: [Step]) -> Job {
  var job = Job()
  for step in steps { job.apply(bakery, step) }
  job
}

fn stars_after(steps: [Step]) -> Int? { after(steps).outcome(bakery)?.stars() }

expect stars_after([:draw(bakery.plumbing)]) is none
expect stars_after([:draw(bakery.plumbing), :cut(Spot(4, 5))]) == 3
expect stars_after([:cut(Spot(4, 5)), :draw(bakery.plumbing)]) == 2
expect stars_after([:take_hint(true), :cut(Spot(4, 5))]) == 1
expect stars_after([:take_hint(false), :cut(Spot(4, 5))]) == 2
expect stars_after([:draw(bakery.plumbing), :cut(Spot(4, 4)), :cut(Spot(4, 5))]) == 0
expect after([:cut(Spot(4, 4))]).outcome(bakery)?.find == :live_pipe
expect after([:cut(Spot(0, 0))]).outcome(bakery)?.find == :nothing
expect stars_after([:cut(Spot(0, 0)), :start_again, :draw(bakery.plumbing), :cut(Spot(4, 5))]) == 1
expect stars_after([:draw(bakery.plumbing), :start_again, :cut(Spot(4, 5))]) == 3
expect hint_runs(bakery).map(run => run.meters()) == [3, 5]

test "a job is read back as it was saved" {
  job = after([
    :cut(Spot(0, 0)),
    :start_again,
    :draw(bakery.plumbing),
    :take_hint(true),
    :cut(Spot(4, 5)),
  ])
  expect json.try_decode<Job>(json.encode(job)) == job
}

fn chalked_after(steps: [Step]) -> Redrawn { after(steps).with_hints_chalked(bakery) }

expect chalked_after([]) == Redrawn { drawing: Layout() }
expect chalked_after([:take_hint(true)]) == Redrawn { drawing: laid([path(1, 2, "rrr")]) }
expect chalked_after([:take_hint(true), :cut(Spot(0, 0)), :start_again]).drawing == Layout()

test "chalking the hints leaves out just the meter that an end or a tee has no room for" {
  from_end = path(1, 2, "d")
  expect chalked_after([:draw(laid([from_end])), :take_hint(true)])
    == Redrawn { drawing: laid([from_end, path(2, 2, "rr")]), refusal: :end_is_full }

  across = path(4, 1, "dd")
  expect chalked_after([:draw(laid([across])), :take_hint(true), :take_hint(true)]) == Redrawn {
    drawing: laid([across, path(1, 2, "rrr"), path(5, 2, "rrrr")]),
    refusal: :tee_is_full,
  }
}

test "in every house, each hint can be chalked on a clean wall, and is real pipe" {
  set_time_limit(120s)
  for number in 1..=last_house {
    house = call_out(number).house
    var job = Job(), meters = 0
    for run in hint_runs(house) {
      expect not job.has_hints_to_chalk(house)
      job.apply(house, :take_hint(true))
      expect job.has_hints_to_chalk(house)
      redrawn = job.with_hints_chalked(house)
      meters += run.meters()
      expect redrawn.refusal is none and redrawn.drawing.pipes.size == meters
      job.apply(house, :draw(redrawn.drawing))
    }

    expect not job.has_hints_to_chalk(house)
    expect job.drawing.pipes.all(pipe => house.plumbing.pipes.has(pipe))
  }
}

test "in every house, the hints show just the real pipes that aren't the capped branch" {
  set_time_limit(120s)
  for number in 1..=last_house {
    house = call_out(number).house
    hinted = hint_runs(house).flat_map(run => pipes_along(run.spots))
    hidden = house.plumbing.pipes.filter(pipe => not hinted.has(pipe))
    expect hinted.size + hidden.size == house.plumbing.pipes.size

    // What's left is the pipe from the cap back to its tee, or in the first house to the end.
    meters = house.plumbing.distances_from(house.cap)
    tee = meters.keys()
        .first_where(spot => spot != house.cap and house.plumbing.pipe_count_at(spot) != 2)
      else panic("the branch leads nowhere")
    expect hidden.size == meters.get(tee)
  }
}
