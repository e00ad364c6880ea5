// The wall is a grid of spots, one meter apart. Row 0 is at the top.
import json { Json }

pub const columns = 11
pub const rows = 6

pub type Column = Int where 0 <= it < columns
pub type Row = Int where 0 <= it < rows

pub data Spot { column: Column, row: Row }
pub Spot is Json

pub table Heading | columns: Int | rows: Int {
  up              | 0            | -1
  right           | 1            | 0
  down            | 0            | 1
  left            | -1           | 0
}

pub fn Heading.turns(self) -> [Heading; 2] {
  if self is :up | :down { [:left, :right] } else { [:up, :down] }
}

pub fn Spot.new(column: Column, row: Row) -> Spot { Spot { column, row } }

// Returns none past the edge of the wall.
pub fn Spot.next(self, heading: Heading) -> Spot? {
  Spot(try Column.of(@column + heading.columns), try Row.of(@row + heading.rows))
}

// Pipes never run diagonally, so distance is counted along rows and columns.
pub fn Spot.distance_to(self, other: Spot) -> Int {
  (@column - other.column).abs() + (@row - other.row).abs()
}

// Returns the spots of a straight line that starts with this one, if it fits on the wall.
pub fn Spot.line(self, heading: Heading, meters: Int) -> List<Spot>? {
  var spots: List<Spot> = [self]
  for i in 0..meters { spots.push(try spots[i].next(heading)) }
  spots
}

pub fn all_spots() -> List<Spot> {
  claim every spot: Spot { result.has(spot) }

  spots = List.filled_by(columns * rows, index => Spot(index % columns, index / columns))
  prove every spot: Spot { spots[spot.row * columns + spot.column] == spot }
  spots
}

expect Spot(2, 3).line(:up, 2) == some([Spot(2, 3), Spot(2, 2), Spot(2, 1)])
expect Spot(2, 3).line(:left, 3) is none
expect Spot(1, 5).distance_to(Spot(4, 3)) == 5
expect Set.of(all_spots()).size == 66
