// The house that's being visited, and the work on every house, which the browser keeps.
import json { Json }
import storage
import ../rules/job { Job, Step }
import ../rules/street { HouseNumber }

data Progress { last_visited: HouseNumber = 1, jobs: Map<Int, Job> = Map() }
Progress is Json

live progress = storage.slot("knock-on-the-pipes", Progress {})

// This doesn't follow what's saved, so two tabs can be at different houses.
pub var number: HouseNumber = @progress.value.last_visited

pub live call_out = street.call_out(@number)
pub live house = @call_out.house
pub live wall = @house.wall
pub live work = @progress.value.jobs.get(@number) else Job()

pub fn apply(step: Step) {
  here = @number
  @progress.change(it => it.jobs.get_or_insert(here, Job()).apply(step))
}
