// The houses of Solder Street. Each of the first few teaches something, and the rest are made up
// from their numbers.
import ./builder { build_house }
import ./house { House }

pub const last_house = 999

pub type HouseNumber = Int where 1 <= it <= last_house

pub data CallOut { name: Text, story: Text, house: House }

pub fn call_out(number: HouseNumber) -> CallOut {
  if lessons.get(number - 1) is some(lesson) {
    return CallOut { name: lesson.name, story: lesson.story, house: House.from_plan(lesson.plan) }
  }

  CallOut {
    name: house_name(number),
    story: "{complaints[number % complaints.size]} There's one capped branch in these walls.",
    house: if number % 2 == 1 { build_house(number, 3, 1) } else { build_house(number, 4, 2) },
  }
}

pub fn house_name(number: HouseNumber) -> Text {
  if lessons.get(number - 1) is some(lesson) { return lesson.name }
  "{trees[number % trees.size]} {dwellings[number % dwellings.size]}"
}

const trees = ["Alder", "Damson", "Hazel", "Larch", "Medlar", "Quince", "Rowan"]
const dwellings = ["Lodge", "House", "Villa", "Croft"]

const complaints = [
  "The cat won't stop staring at the wallpaper.",
  "Something thumps whenever the bath is run.",
  "The morning tea tastes of old pennies.",
  "The lodger swears that the house hums in B flat.",
  "The owner would like to hang a picture, and doesn't dare.",
]

type Lesson { name: Text, story: Text, plan: Text }

const lessons = [
  Lesson {
    name: "Wren Cottage",
    story: "One old pipe runs into the wall and stops. Sound travels a meter each beat, there and back, so halve the echo's beat to get the distance.",
    plan: """
      . . . . . . . . . . .

      . w # . . w # . . p .

      . . . . . . . . . . .

      . . A-+-+-+-+-* . . .

      . d . . f # . . w # .

      . # . . # # . . . . .
      """,
  },
  Lesson {
    name: "The Old Bakery",
    story: "A branch leaves the pipe between A and B. Its tee answers with a small dip, its cap with a peak, and the far open end with another dip.",
    plan: """
      . . . . . . . . . . .

      . p . . . w # . w # .

      . A-+-+-+-+-+-+-+-B .
              |
      . . . . + . . . . . .
              |
      f # . . + w # . . d .
              |
      # # . . * . . . . # .
      """,
  },
  Lesson {
    name: "Crook's Corner",
    story: "Bends make no sound. Knock on both ends, and find a spot for the tee that's the right distance from each and leaves room for the branch.",
    plan: """
      . . . A-+-+-+ . . . .
                  |
      . w # . . p + . w # .
                  |
      . . *-+-+-+-+-+-+-B .

      . . . . . . . . . . .

      d . . . w # . . f # .

      # . . . . . . . # # .
      """,
  },
  Lesson {
    name: "The Laundry",
    story: "Two tees make a racket. Shut the valve and it answers like a cap, hiding all that's behind it, so you can take one side at a time.",
    plan: """
      . . . * . . . . . . .
            |
      w # . + . p . B . w #
            |       |
      . . . + . . . + . . .
            |       |
      A-+-+-+-+-+-1-+-+-+ .
                        |
      . d . . w # . f # C .

      . # . . . . . # # . .
      """,
  },
  Lesson {
    name: "Hush Hall",
    story: "The last plumber knocked on A, heard no sign of a cap, and went home. A peak and a dip that arrive together cancel out.",
    plan: """
      . . . . . . . . . . .

      . w # . . . p . A w #
                      |
      . . . . . . . . + . .
                      |
      . *-+-+-+-+-+-+-+ . .
                  |
      f # . . d . + . . w #
                  |
      # # . . # . +-+-+-B .
      """,
  },
  Lesson {
    name: "The Organist's",
    story: "Four ends, three tees and two valves. Trust the earliest echo that differs: later ones may only be the same knock, rattling to and fro.",
    plan: """
      A . . . . . . . . . .
      |
      + . w # . . p . . w #
      |
      + . *-+-+-+-+-+-+-2 .
      |         |     | |
      1-+-+-+-+-+ C-+-+ + .
          |             |
      . d + . w # . f # + .
          |             |
      . # +-B . . . # # D .
      """,
  },
]
