import ./helpers { laid, path }
import ./solver { solutions }
import ./street { call_out, last_house }

// The branch could point either way, so this house is unfair.
const unfair = House.from_plan("""
  . . . . .

  A-+-+-+-B
      |
  . . * . .
  """)

fn verdict_with(paths: [List<Spot>]) -> Verdict {
  verdict_on(unfair, laid([path(0, 1, "rrrr")] + paths), unfair.wall.knock(Spot(0, 1), []))
}

expect verdict_with([path(2, 1, "d")]) == :matches
expect verdict_with([path(2, 1, "u")]) == :sounds_alike

test "a loose pipe is pointed out, even if it's a ring with no cap" {
  loose = path(6, 3, each("r", "rdlu"))
  expect verdict_with([path(2, 1, each("d", "u")), loose]) == :loose(laid([loose]).pipes)
}

test "in every house, a drawing that keeps the habit and sounds right is a match, and wins" {
  set_time_limit(120s)
  hundreds = each(0..=last_house / 100)
  for number in max(100 * hundreds, 1)..=min(100 * hundreds + 99, last_house) {
    real = call_out(number).house
    found = solutions(real)
    expect found.any(pipes => Set.of(pipes) == Set.of(real.plumbing.pipes))
    for pipes in found {
      drawing = House(real.wall, pipes, real.cap).plumbing
      expect verdict_on(real, drawing, real.wall.all_knocks()[0]) == :matches
    }
  }
}
