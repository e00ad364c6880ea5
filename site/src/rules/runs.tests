import ./grid { Heading }
import ./helpers { laid, path, walk }

const kitchen = Wall { ends: [Spot(0, 0), Spot(5, 1)], valves: [Spot(3, 0)] }

test "runs stop at tees, valves, caps and ends" {
  layout = laid([path(0, 0, "rrrrrd"), path(2, 0, "dddd"), path(8, 0, "ddddd")])
  expect connected_runs(kitchen, layout).map(run => run.meters()) == [2, 1, 4, 3]
  expect all_runs(kitchen, layout).map(run => run.meters()) == [2, 1, 4, 3, 5]
  expect crooked_run(kitchen, layout) is none
}

expect crooked_run(kitchen, laid([path(0, 0, "rdrrrr")]))?.bends() == 2
expect crooked_run(kitchen, laid([path(0, 0, "rrrrrd"), path(2, 0, "ddr")]))?.start() == Spot(2, 0)

test "each pipe of a scribble is in just one run" (headings: List<Heading>) {
  layout = laid([walk(Spot(0, 0), headings)])
  pipes = all_runs(kitchen, layout).flat_map(run => pipes_along(run.spots))
  expect Set.of(pipes).size == pipes.size

  reached = layout.distances_from(Spot(0, 0))
  expect layout.pipes.all(pipe => pipes.has(pipe) or not reached.has(pipe.from))
}

test "the loose pipes of a scribble are those that no end leads to" (
  scribbles: [(Spot, List<Heading>); 3],
) {
  layout = laid(scribbles.map(((start, headings)) => walk(start, headings)))
  reached = kitchen.ends.flat_map(end => layout.distances_from(end).keys())
  expect loose_pipes(kitchen, layout) == layout.pipes.filter(pipe => not reached.has(pipe.from))
}
