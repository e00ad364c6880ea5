// Going to another house, which leaves the knock and the tools behind.
import ../rules/street { HouseNumber }
import ./game
import ./hand
import ./listening

pub fn go_to(number: HouseNumber) {
  if number == game.number { return }
  put_tools_away()
  game.go_to(number)
}

pub fn put_tools_away() {
  listening.forget()
  hand.pick_up(:chalk)
}
