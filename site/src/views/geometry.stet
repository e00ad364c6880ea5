// Where the wall's spots are in the picture of the house.
import ../rules/grid { Spot, columns, rows }
import ../rules/layout { Pipe, pipe_between }

pub const picture_width = 720
pub const picture_height = 480
pub const meter = 60

// The middle of the top left spot.
const left = 60
const top = 120

pub fn x_of(spot: Spot) -> Int { left + spot.column * meter }

pub fn y_of(spot: Spot) -> Int { top + spot.row * meter }

// Returns an SVG transform that moves the origin to the spot.
pub fn move_to(spot: Spot) -> Text { "translate({x_of(spot)} {y_of(spot)})" }

// The same, and it turns the x axis toward a neighboring spot.
pub fn facing(spot: Spot, neighbor: Spot) -> Text {
  (across, down) = (neighbor.column - spot.column, neighbor.row - spot.row)
  "matrix({across} {down} {-down} {across} {x_of(spot)} {y_of(spot)})"
}

pub fn path_of(pipes: [Pipe]) -> Text {
  pipes.map(pipe => "M{x_of(pipe.from)} {y_of(pipe.from)}L{x_of(pipe.to)} {y_of(pipe.to)}").join("")
}

// Any place in the picture, in meters from the top left spot.
pub type Point { column: F64, row: F64 }

pub fn middle_of(spot: Spot) -> Point { Point { column: F64(spot.column), row: F64(spot.row) } }

pub fn point_under(event: PointerEvent) -> Point {
  scale = F64(picture_width) / event.width
  Point {
    column: (event.x * scale - F64(left)) / F64(meter),
    row: (event.y * scale - F64(top)) / F64(meter),
  }
}

pub fn Point.distance_to(self, other: Point) -> F64 {
  (@column - other.column).hypot(@row - other.row)
}

pub fn Point.is_on_wall(self) -> Bool {
  -0.5 <= @column <= F64(columns) - 0.5 and -0.5 <= @row <= F64(rows) - 0.5
}

pub fn Point.nearest_spot(self) -> Spot {
  Spot(@column.round().to_int_clamped(0, columns - 1), @row.round().to_int_clamped(0, rows - 1))
}

// Returns the place for a pipe that this point is on, unless it's on a spot or clear of them all.
pub fn Point.gap(self) -> Pipe? {
  // Nudging the point both ways reaches two neighbors only if it's between them.
  before = Point { column: @column - 0.25, row: @row - 0.25 }
  after = Point { column: @column + 0.25, row: @row + 0.25 }
  pipe_between(before.nearest_spot(), after.nearest_spot())
}
