import ./helpers { laid, path }
import ./layout { pipes_along }
import ./wall { Refusal }

const plan = """
  A-+-+-1-B
      |
  . . + . .
      |
  w # * . .
  """

test "a plan is read" {
  house = House.from_plan(plan)
  expect house.wall.ends == [Spot(0, 0), Spot(4, 0)] and house.wall.valves == [Spot(3, 0)]
  expect house.cap == Spot(2, 2)
  expect all_spots().filter(spot => house.wall.obstacle_at(spot) == :window)
    == [Spot(0, 2), Spot(1, 2)]
  expect Set.of(house.plumbing.pipes) == Set.of(laid([path(0, 0, "rrrr"), path(2, 0, "dd")]).pipes)
  expect house.wall.name_of(Spot(4, 0)) == "B" and house.wall.name_of(Spot(3, 0)) == "1"
}

fn covered_by(feature: Feature) -> List<Spot> {
  all_spots().filter(spot => Obstacle { feature, corner: Spot(4, 2) }.covers(spot))
}

test covered_by {
  :porthole  => [Spot(4, 2)]
  :window    => [Spot(4, 2), Spot(5, 2)]
  :door      => [Spot(4, 2), Spot(4, 3)]
  :fireplace => [Spot(4, 2), Spot(5, 2), Spot(4, 3), Spot(5, 3)]
}

fn refusals(spots: [Spot]) -> List<Refusal> {
  house = House.from_plan(plan)
  var layout = copy house.plumbing
  pipes_along(spots).filter_map(pipe => house.wall.lay(edit layout, pipe))
}

expect refusals(path(1, 1, "d")) == [:blocked(:window)]
expect refusals(path(0, 0, "d")) == [:end_is_full]
expect refusals(path(3, 1, "u")) == [:valve_is_full]
expect refusals(path(1, 1, "rr")) == [:tee_is_full]
expect refusals(path(0, 0, "rd")) == []

test "every end can be knocked with every setting of the valves" {
  wall = Wall { ends: [Spot(0, 0), Spot(1, 0), Spot(2, 0)], valves: [Spot(0, 1), Spot(1, 1)] }
  expect Set.of(wall.all_knocks()).size == 12
  expect wall.all_knocks().has(wall.knock(Spot(2, 0), [Spot(1, 1), Spot(0, 1)]))
}
