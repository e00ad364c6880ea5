// How a drawing stands, after a knock.
import ./comparison { Mismatch, compare, echoes_match, every_echo_matches, telling_knock }
import ./fittings { Knock }
import ./grid { Spot }
import ./house { House }
import ./layout { Layout, Pipe }
import ./runs { Run, caps_of, crooked_run, is_capped, loose_pipes }

pub type Verdict =
  | differs(Mismatch)
  | differs_elsewhere(Knock)
  | crooked(Run)
  | loose(List<Pipe>)
  | sounds_alike
  | matches

pub fn verdict_on(house: House, drawing: Layout, knock: Knock) -> Verdict {
  claim if compare(house, drawing, knock).earliest_mismatch() is some(first) {
    result == :differs(first)
  }

  // A difference is one that shows on this trace, or else on that of a knock that can be made.
  claim (result is :differs(_)) == not echoes_match(house, drawing, knock)
  claim if result is :differs_elsewhere(other) { not echoes_match(house, drawing, other) }
  claim if result is :differs_elsewhere(other) { house.wall.all_knocks().has(other) }
  claim (result is :crooked(_) | :loose(_) | :sounds_alike | :matches)
    == (echoes_match(house, drawing, knock) and every_echo_matches(house, drawing))

  // The right pipes are never said to sound wrong.
  claim if drawing.has_same_pipes(house.plumbing) {
    result is not :differs(_) | :differs_elsewhere(_)
  }

  // A match tells the player to cut at the drawn cap, so there's just one, and it's the real one.
  claim if result is :matches { has_just_the_real_cap(house, drawing) }
  claim if result is :matches {
    crooked_run(house.wall, drawing) is none and loose_pipes(house.wall, drawing).is_empty()
  }

  // Nothing else keeps a drawing from being called a match.
  claim if result is :crooked(run) { crooked_run(house.wall, drawing) == run }
  claim if result is :loose(pipes) {
    pipes == loose_pipes(house.wall, drawing) and not pipes.is_empty()
  }

  claim if result is :sounds_alike { not has_just_the_real_cap(house, drawing) }

  if compare(house, drawing, knock).earliest_mismatch() is some(mismatch) {
    return :differs(mismatch)
  }

  if telling_knock(house, drawing) is some(other) { return :differs_elsewhere(other) }
  if crooked_run(house.wall, drawing) is some(run) { return :crooked(run) }
  loose = loose_pipes(house.wall, drawing)
  if not loose.is_empty() { return :loose(loose) }

  // Only an unfair house could fail this, so looking at the hidden cap gives nothing away.
  caps = caps_of(house.wall, drawing)
  if caps.has(house.cap) and caps.all(cap => cap == house.cap) { :matches } else { :sounds_alike }
}

spec fn has_just_the_real_cap(house: House, drawing: Layout) -> Bool {
  every spot: Spot { is_capped(house.wall, drawing, spot) == (spot == house.cap) }
}
