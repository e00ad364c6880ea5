// All that the browser keeps: the work on every house, and where the player was.
import json { Json }
import ./house { House }
import ./job { Job, Step }
import ./street { HouseNumber }

// Other files can't write these fields, so only the methods here can change anyone's work.
pub type Progress {
  pub readonly last_visited: HouseNumber = 1,
  pub readonly jobs: Map<Int, Job> = Map(),
}

pub Progress is Json

pub fn Progress.new() -> Progress { Progress {} }

pub fn Progress.apply(edit self, number: HouseNumber, house: House, step: Step) {
  // Nothing that's done at one house changes the work or the stars at another.
  claim every other: Int {
    other == number or @jobs.get(other) == (old @jobs).get(other)
  }

  @jobs.get_or_insert(number, Job()).apply(house, step)
}

pub fn Progress.go_to(edit self, number: HouseNumber) {
  claim identical(@jobs, old @jobs) and @last_visited == number

  @last_visited = number
}
