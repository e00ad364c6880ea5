import ./helpers { laid, path }

// The branch could point either way, so this house is unfair.
const unfair = House.from_plan("""
  . . . . .

  A-+-+-+-B
      |
  . . * . .
  """)

fn verdict_with(paths: [List<Spot>]) -> Verdict {
  verdict_on(unfair, laid([path(0, 1, "rrrr")] + paths), unfair.wall.knock(Spot(0, 1), []))
}

expect verdict_with([path(2, 1, "d")]) == :matches
expect verdict_with([path(2, 1, "u")]) == :sounds_alike

test "a loose pipe is pointed out, even if it's a ring with no cap" {
  loose = path(6, 3, each("r", "rdlu"))
  expect verdict_with([path(2, 1, each("d", "u")), loose]) == :loose(laid([loose]).pipes)
}
