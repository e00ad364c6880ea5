// The steps that ask first, and their questions.
import widgets/dialog
import widgets/toasts
import ../rules/grid { Spot }
import ./game
import ./hand
import ./visits

// Where the saw is held, while the player is asked whether to cut.
pub var aim: Spot? = none

pub action wipe() {
  skip if running

  in_question = copy game.work.drawing
  is_sure = await dialog.confirm(
    "Wipe the wall?",
    detail: "Your whole drawing will be rubbed out. Undo can bring it back, but not after you reload or leave this house.",
    accept: "Wipe it",
    decline: "Keep the drawing",
    is_destructive: true,
  )

  if not is_sure { return }
  if game.work.drawing == in_question {
    game.wipe()
  } else {
    toasts.show("The drawing has changed in another tab, so it wasn't wiped.")
  }
}

pub action take_hint() {
  skip if running

  var is_agreed = false
  if game.work.hint_costs_star() {
    is_agreed = await dialog.confirm(
      "Take a hint?",
      detail: "It shows one real run of pipe, and costs a star. Any more hints on this try are free.",
      accept: "Show a run",
      decline: "Keep the star",
      is_destructive: true,
    )

    if not is_agreed { return }
  }

  // Another tab may have made the cut meanwhile, or taken the last hint.
  if game.is_cut { return }
  hint = game.next_hint else return
  game.take_hint(is_agreed)
  if game.work.has_all_that_hints_show(game.house) {
    toasts.show("Your drawing has all that hints can show.", duration: 8s)
  } else if hint.adds_nothing {
    toasts.show("The run that this hint shows is already chalked.", duration: 8s)
  }
}

pub action cut_at(spot: Spot) {
  skip if running

  if game.wall.obstacle_at(spot) is some(feature) {
    toasts.show("There's no pipe behind the {feature.name}.", duration: 3s)
    return
  }

  @aim = spot
  is_sure = await dialog.confirm(
    "Cut the wall here?",
    detail: "That's column {spot.column + 1}, row {spot.row + 1}. You only get one cut, and it has to be right on the cap.",
    accept: "Make the cut",
    decline: "Keep listening",
    is_destructive: true,
  )

  @aim = none
  if is_sure { game.cut(spot) }
}

pub action start_again() {
  skip if running

  is_sure = await dialog.confirm(
    "Start this house again?",
    detail: "Your drawing will be cleared, and any stars that you've earned are kept. You've seen the plumbing, so the next try is practice: finding the cap earns one star and no more.",
    accept: "Plaster over",
    decline: "Keep the drawing",
    is_destructive: true,
  )

  // Another tab may have started again meanwhile, and its new drawing wasn't in question.
  if not is_sure or not game.is_cut { return }
  game.start_again()
  visits.put_tools_away()
}
