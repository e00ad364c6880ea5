expect runs_of_length(Spot(5, 2), 2).size == 4 + 8
expect runs_of_length(Spot(0, 0), 3).size == 2 + 4

const open_plan = """
  . . . . .

  A-+-+-+-B
      |
  . . * . .
  """

test "a branch that could point either way is unfair, until something blocks one" {
  house = House.from_plan(open_plan)
  expect possible_caps(house) == Set.of([Spot(2, 0), Spot(2, 2)])
  expect not is_fair(house)
  expect is_fair(House.from_plan(open_plan.replace(". . . . .", ". . p . .")))
}

test "a tee that could be in several places is unfair" {
  house = House.from_plan("""
    A-+-+-*
        |
    . p +
        |
    . . B
    """)
  expect possible_caps(house) == Set.of([Spot(3, 0), Spot(0, 3)])
}

test "a branch with a bend is unfair" {
  expect not is_fair(House.from_plan("""
    A-+-B
      |
    . +-*
    """))
}

test "a pipe that's out of earshot is unfair" {
  house = House.from_plan("""
    +-+-+-+-+-+-+-+-+-+-+
    |         |         |
    + . . . . * . . . . +
    |                   |
    + . . . . . . . . . +
    |                   |
    A . . . . . . . . . +
                        |
    . . . . . . . . . . B
    """)
  expect not is_all_in_earshot(house, Spot(0, 3))
}
