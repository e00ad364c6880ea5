import ./helpers { laid, path }
import ./street { call_out }
import ./wording { knock_name }

const organists = call_out(6).house

fn book_of(house: House, heard: [Knock], drawing: Layout) -> Notebook {
  Notebook(house.wall, record(house, heard), drawing)
}

test "knocks go by end, and then by no valve shut, 1, 2 and both" {
  settings = ["no valve", "valve 1", "valve 2", "both valves"]
  expect knocks_in_order(organists.wall).map(knock => knock_name(organists.wall, knock))
    == ["A", "B", "C", "D"].flat_map(end => settings.map(shut => "{end} with {shut} shut"))
}

test "an empty notebook has nothing to mend, and every knock to try" {
  book = book_of(organists, [], Layout())
  expect book.matching() == 0 and book.untried == 16 and book.first_to_mend() is none
}

test "the mark passes over lines that match, and a tie goes to the first" {
  book = book_of(organists, knocks_in_order(organists.wall)[..7], laid([path(0, 0, "ddd")]))
  expect book.lines.map(line => line.difference else 0) == [6, 0, 6, 0, 6, 6, 6]
  expect book.matching() == 2 and book.untried == 9 and book.first_to_mend() == 0

  later = book_of(organists, book.lines[1..].map(line => line.knock), laid([path(0, 0, "ddd")]))
  expect later.first_to_mend() == 1
}

test "what's behind a shut valve makes no difference to the notebook until it's opened" {
  near = House.from_plan("A-+-1-+-*")
  far = House.from_plan("A-+-1-+-+-+-*")
  [open, shut] = knocks_in_order(near.wall) else panic("there should be two knocks")
  drawing = near.plumbing
  expect book_of(near, [shut], drawing) == book_of(far, [shut], drawing)
  expect book_of(near, [open, shut], drawing) != book_of(far, [open, shut], drawing)
}

test "the names that knocks are saved under never change" {
  expect knocks_in_order(organists.wall)[3..8].map(knock => saved_name(6, organists.wall, knock))
    == ["6/A12", "6/B", "6/B1", "6/B2", "6/B12"]
}
