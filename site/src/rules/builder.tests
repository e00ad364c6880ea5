import ./runs { is_capped }

test "a built house has what was asked for, and just one cap" {
  (ends, valves) = each((2, 0), (3, 1), (4, 2))
  house = build_house(each(1..=8), ends, valves)
  expect house.wall.ends.map(end => house.plumbing.pipe_count_at(end)) == List.filled(ends, 1)
  expect house.wall.valves.map(valve => house.plumbing.pipe_count_at(valve))
    == List.filled(valves, 2)
  expect all_spots().filter(spot => is_capped(house.wall, house.plumbing, spot)) == [house.cap]
}

expect build_house(7, 3, 1) != build_house(8, 3, 1)
