import json
import ./grid { Heading }
import ./helpers { laid, path }

expect pipe_between(Spot(1, 1), Spot(1, 0)) == pipe_between(Spot(1, 0), Spot(1, 1))
expect pipe_between(Spot(1, 1), Spot(2, 2)) is none

test "a junction takes a fourth pipe only once another has gone" {
  var layout = laid([path(0, 1, "rr"), path(1, 1, "u")])
  fourth = Pipe { from: Spot(1, 1), to: Spot(1, 2) }
  expect not layout.add(fourth)
  layout.remove(Pipe { from: Spot(0, 1), to: Spot(1, 1) })
  expect layout.add(fourth)
  expect layout.joined_to(Spot(1, 1)) == [Spot(2, 1), Spot(1, 0), Spot(1, 2)]
}

test "distances follow the pipes, the short way round a loop unless it's stopped" {
  ring = laid([path(0, 0, "rrdllu")])
  expect ring.distances_from(Spot(0, 0)).get(Spot(1, 1)) == 2
  expect ring.distances_from(Spot(0, 0), stopping_at: [Spot(0, 1)]).get(Spot(1, 1)) == 4
  expect ring.distances_from(Spot(0, 0)).get(Spot(5, 5)) is none
}

test "a saved drawing can't have four pipes at a junction" {
  pipes = Heading.all.filter_map(heading => pipe_between(Spot(1, 1), try Spot(1, 1).next(heading)))
  expect json.try_decode<Layout>(json.encode(pipes[..3])) is not none
  expect json.try_decode<Layout>(json.encode(pipes)) is none
}

test "a pipe that was saved twice is read once" {
  pipe = Pipe { from: Spot(1, 2), to: Spot(2, 2) }
  expect json.try_decode<Layout>(json.encode([pipe, pipe]))?.pipes == some([pipe])
}
