import ./grid { Spot }
import ./helpers { laid, path }

const plan = """
  A-+-+-+-+-B
      |
  . . + . . .
      |
  . . * . . .
  """

fn mismatch_from_a(paths: [List<Spot>]) -> Mismatch? {
  house = House.from_plan(plan)
  compare(house, laid(paths), house.wall.knock(Spot(0, 0), [])).earliest_mismatch()
}

expect mismatch_from_a([]) == Mismatch { beat: 4, fault: :missing }
expect mismatch_from_a([path(0, 0, "r")]) == Mismatch { beat: 2, fault: :extra }
expect mismatch_from_a([path(0, 0, "rr")]) == Mismatch { beat: 4, fault: :upside_down }

expect mismatch_from_a([path(0, 0, "rrrr"), path(2, 0, "dd")])
  == Mismatch { beat: 8, fault: :too_strong }

expect mismatch_from_a([path(2, 2, "uu"), path(5, 0, "lllll")]) is none
expect fault_of(-9, -4) == :too_weak and fault_of(9, 4) == :too_weak

test "a drawing that matches from one end can be found out from another" {
  house = House.from_plan("""
    . . A . .
        |
    B-+-+ . C
        |   |
    . *-+-+-+
    """)
  mirrored = laid([path(2, 0, "drr"), path(2, 1, "dllu"), path(2, 2, "r")])
  expect telling_knock(house, mirrored)?.at == Spot(0, 1)
  expect telling_knock(house, house.plumbing) is none
}
