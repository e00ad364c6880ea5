// Finds every drawing that keeps the old plumber's habit and sounds right, knowing only the wall
// and its traces. It allows any lengths, loops and any number of caps. It uses the wave model and
// its own count of bends, so that it shares no mistake with `crooked_run` or `is_fair`.
//
// It settles which pipes each spot has, working outward from one end after another. Once all the
// spots nearer than n meters are settled, so is every echo before beat 2n, and if one of those is
// wrong, it goes back.
import ./echoes { earshot, last_beat }
import ./fittings { Knock }
import ./grid { Heading, Spot, all_spots }
import ./house { House }
import ./layout { Pipe, pipe_between }
import ./runs { caps_of }
import ./wall { Wall }
import ./waves { index_of, modeled_strengths, spot_count }

type Clue { knock: Knock, strengths: List<Int> }

// What's known of one spot. `room` is the most pipes that it can have.
type Place { room: Int, is_fixture: Bool, is_settled: Bool = false, joined: List<Spot> = [] }

type Search {
  wall: Wall,
  clues: List<Clue>,
  places: List<Place>,
  pipes: List<Pipe> = [],
  found: List<List<Pipe>> = [],
}

pub fn solutions(house: House) -> List<List<Pipe>> {
  wall = house.wall
  var search = Search {
    wall,
    clues: wall.all_knocks().reversed().map(knock => Clue {
      knock,
      strengths: modeled_strengths(house.plumbing.pipes, knock, last_beat),
    }),
    places: all_spots()
      .map(spot => Place { room: room_at(wall, spot), is_fixture: wall.has_fixture(spot) }),
  }

  search.go_on(0, 0)
  search.found
}

fn room_at(wall: Wall, spot: Spot) -> Int {
  if wall.obstacle_at(spot) is not none { return 0 }
  if wall.ends.has(spot) { return 1 }
  if wall.valves.has(spot) { 2 } else { 3 }
}

// The ends before number `end` sound right, and so does the first `checked` meters of that one.
fn Search.go_on(edit self, end: Int, checked: Int) {
  start = @wall.ends.get(end) else {
    if @pipes.any(pipe => not (@place(pipe.from).is_settled and @place(pipe.to).is_settled)) {
      panic("a drawing can go out of earshot and still sound right")
    }

    @found.push(@pipes)
    return
  }

  (spot, meters) = @nearest_unsettled(start) else {
    if @sounds_right(start, last_beat) { @go_on(end + 1, 0) }
    return
  }

  if meters > checked and not @sounds_right(start, 2 * meters - 1) { return }
  @places[index_of(spot)].is_settled = true
  @try_pipes(spot, Heading.all, end, meters)
  @places[index_of(spot)].is_settled = false
}

// Tries the spot with and without a pipe on each of these headings.
fn Search.try_pipes(edit self, spot: Spot, headings: [Heading], end: Int, checked: Int) {
  heading = headings.first() else {
    if @keeps_habit(spot) { @go_on(end, checked) }
    return
  }

  @try_pipes(spot, headings[1..], end, checked)
  next = spot.next(heading) else return
  if @place(next).is_settled or @is_full(spot) or @is_full(next) { return }

  @pipes.push(pipe_between(spot, next) else panic("they aren't neighbors"))
  @places[index_of(spot)].joined.push(next)
  @places[index_of(next)].joined.push(spot)
  @try_pipes(spot, headings[1..], end, checked)
  _ = @places[index_of(next)].joined.pop()
  _ = @places[index_of(spot)].joined.pop()
  _ = @pipes.pop()
}

fn Search.place(self, spot: Spot) -> read Place { @places[index_of(spot)] }

fn Search.is_full(self, spot: Spot) -> Bool { @place(spot).joined.size == @place(spot).room }

// Returns it with its distance along the pipes, if there's one within earshot.
fn Search.nearest_unsettled(self, start: Spot) -> (Spot, Int)? {
  var waiting: List<(Spot, Int)> = [(start, 0)], is_seen = [false; spot_count], done = 0
  while done < waiting.size {
    (spot, meters) = waiting[done]
    done += 1
    if meters > earshot { break }
    if not @place(spot).is_settled { return (spot, meters) }
    is_seen[index_of(spot)] = true
    for next in @place(spot).joined {
      if not is_seen[index_of(next)] { waiting.push((next, meters + 1)) }
    }
  }

  none
}

fn Search.sounds_right(self, end: Spot, until: Int) -> Bool {
  @clues.all(
    clue => clue.knock.at != end
      or modeled_strengths(@pipes, clue.knock, until) == clue.strengths[..=until]
  )
}

fn Search.keeps_habit(self, spot: Spot) -> Bool {
  joined = @place(spot).joined
  if @is_coupling(spot) {
    return bends_between(joined[0], joined[1]) + joined.sum(next => @bends_along(spot, next)) <= 1
  }

  is_cap = joined.size == 1 and not @wall.ends.has(spot)
  joined.all(next => @bends_along(spot, next) <= (if is_cap { 0 } else { 1 }))
}

fn Search.is_coupling(self, spot: Spot) -> Bool {
  place = @place(spot)
  place.is_settled and place.joined.size == 2 and not place.is_fixture
}

// Counts the bends from `here` up to the next fitting, or as far as is settled.
fn Search.bends_along(self, before: Spot, here: Spot) -> Int {
  if not @is_coupling(here) { return 0 }
  joined = @place(here).joined
  after = if joined[0] == before { joined[1] } else { joined[0] }
  bends_between(before, after) + @bends_along(here, after)
}

fn bends_between(before: Spot, after: Spot) -> Int {
  if before.column == after.column or before.row == after.row { 0 } else { 1 }
}

fn solved_caps(plan: Str) -> Set<Spot> {
  real = House.from_plan(plan)
  drawings = solutions(real).map(pipes => House(real.wall, pipes, real.cap).plumbing)
  Set.of(drawings.flat_map(drawing => caps_of(real.wall, drawing)))
}

test "the solver finds each place for the cap in an unfair house" {
  expect solved_caps("""
    A-+-+-*
        |
    . p +
        |
    . . B
    """)
    == Set.of([Spot(3, 0), Spot(0, 3)])
  expect solved_caps(". .\n\n. A-*") == Set.of([Spot(1, 0), Spot(2, 1), Spot(1, 2), Spot(0, 1)])
}
