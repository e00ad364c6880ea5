import ./grid { Heading }
import ./layout { pipe_between }
import ./street { call_out }

const bakery = call_out(2).house

fn after(steps: [Step]) -> Job {
  var job = Job()
  for step in steps { job.apply(bakery, step) }
  job
}

fn stars_after(steps: [Step]) -> Int? { after(steps).outcome(bakery)?.stars() }

expect stars_after([:draw(bakery.plumbing)]) is none
expect stars_after([:draw(bakery.plumbing), :cut(Spot(4, 5))]) == 3
expect stars_after([:cut(Spot(4, 5)), :draw(bakery.plumbing)]) == 2
expect stars_after([:take_hint(true), :cut(Spot(4, 5))]) == 1
expect stars_after([:take_hint(false), :cut(Spot(4, 5))]) == 2
expect stars_after([:draw(bakery.plumbing), :cut(Spot(4, 4)), :cut(Spot(4, 5))]) == 0
expect after([:cut(Spot(4, 4))]).outcome(bakery)?.find == :live_pipe
expect after([:cut(Spot(0, 0))]).outcome(bakery)?.find == :nothing
expect stars_after([:cut(Spot(0, 0)), :start_again, :draw(bakery.plumbing), :cut(Spot(4, 5))]) == 1
expect stars_after([:draw(bakery.plumbing), :start_again, :cut(Spot(4, 5))]) == 3
expect hint_runs(bakery).map(run => run.meters()) == [3, 5]

test "a job is read back as it was saved" {
  job = after([
    :cut(Spot(0, 0)),
    :start_again,
    :draw(bakery.plumbing),
    :take_hint(true),
    :cut(Spot(4, 5)),
  ])
  expect json.try_decode<Job>(json.encode(job)) == job
}

test "a saved drawing can't have four pipes at a junction" {
  pipes = Heading.all.filter_map(heading => pipe_between(Spot(1, 1), try Spot(1, 1).next(heading)))
  expect json.try_decode<Layout>(json.encode(pipes[..3])) is not none
  expect json.try_decode<Layout>(json.encode(pipes)) is none
}

test "a pipe that was saved twice is read once" {
  pipe = bakery.plumbing.pipes[0]
  expect json.try_decode<Layout>(json.encode([pipe, pipe]))?.pipes == some([pipe])
}
