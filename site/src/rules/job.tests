import ./grid { Heading }
import ./helpers { laid, path }
import ./layout { pipe_between }
import ./street { call_out, last_house }

const bakery = call_out(2).house

fn after(steps: [Step]) -> Job {
  var job = Job()
  for step in steps { job.apply(bakery, step) }
  job
}

fn stars_after(steps: [Step]) -> Int? { after(steps).outcome(bakery)?.stars() }

expect stars_after([:draw(bakery.plumbing)]) is none
expect stars_after([:draw(bakery.plumbing), :cut(Spot(4, 5))]) == 3
expect stars_after([:cut(Spot(4, 5)), :draw(bakery.plumbing)]) == 2
expect stars_after([:take_hint(true), :cut(Spot(4, 5))]) == 1
expect stars_after([:take_hint(false), :cut(Spot(4, 5))]) == 2
expect stars_after([:draw(bakery.plumbing), :cut(Spot(4, 4)), :cut(Spot(4, 5))]) == 0
expect after([:cut(Spot(4, 4))]).outcome(bakery)?.find == :live_pipe
expect after([:cut(Spot(0, 0))]).outcome(bakery)?.find == :nothing
expect stars_after([:cut(Spot(0, 0)), :start_again, :draw(bakery.plumbing), :cut(Spot(4, 5))]) == 1
expect stars_after([:draw(bakery.plumbing), :start_again, :cut(Spot(4, 5))]) == 3
expect hint_runs(bakery).map(run => run.meters()) == [3, 5]

test "a job is read back as it was saved" {
  job = after([
    :cut(Spot(0, 0)),
    :start_again,
    :draw(bakery.plumbing),
    :take_hint(true),
    :cut(Spot(4, 5)),
  ])
  expect json.try_decode<Job>(json.encode(job)) == job
}

test "a saved drawing can't have four pipes at a junction" {
  pipes = Heading.all.filter_map(heading => pipe_between(Spot(1, 1), try Spot(1, 1).next(heading)))
  expect json.try_decode<Layout>(json.encode(pipes[..3])) is not none
  expect json.try_decode<Layout>(json.encode(pipes)) is none
}

test "a pipe that was saved twice is read once" {
  pipe = bakery.plumbing.pipes[0]
  expect json.try_decode<Layout>(json.encode([pipe, pipe]))?.pipes == some([pipe])
}

fn chalked_after(steps: [Step]) -> Redrawn { after(steps).with_hints_chalked(bakery) }

expect chalked_after([]) == Redrawn { drawing: Layout() }
expect chalked_after([:take_hint(true)]) == Redrawn { drawing: laid([path(1, 2, "rrr")]) }
expect chalked_after([:take_hint(true), :cut(Spot(0, 0)), :start_again]).drawing == Layout()

test "chalking the hints leaves out just the meter that an end or a tee has no room for" {
  from_end = path(1, 2, "d")
  expect chalked_after([:draw(laid([from_end])), :take_hint(true)])
    == Redrawn { drawing: laid([from_end, path(2, 2, "rr")]), refusal: :end_is_full }

  across = path(4, 1, "dd")
  expect chalked_after([:draw(laid([across])), :take_hint(true), :take_hint(true)]) == Redrawn {
    drawing: laid([across, path(1, 2, "rrr"), path(5, 2, "rrrr")]),
    refusal: :tee_is_full,
  }
}

test "in every house, each hint can be chalked on a clean wall, and is real pipe" {
  set_time_limit(120s)
  for number in 1..=last_house {
    house = call_out(number).house
    var job = Job(), meters = 0
    for run in hint_runs(house) {
      expect not job.has_hints_to_chalk(house)
      job.apply(house, :take_hint(true))
      expect job.has_hints_to_chalk(house)
      redrawn = job.with_hints_chalked(house)
      meters += run.meters()
      expect redrawn.refusal is none and redrawn.drawing.pipes.size == meters
      job.apply(house, :draw(redrawn.drawing))
    }

    expect not job.has_hints_to_chalk(house)
    expect job.drawing.pipes.all(pipe => house.plumbing.pipes.has(pipe))
  }
}
