// Where the wall's spots are in the picture of the house.
import ../rules/grid { Spot }

pub const picture_width = 720
pub const picture_height = 480
pub const meter = 60

// The middle of the top left spot.
const left = 60
const top = 120

pub fn x_of(spot: Spot) -> Int { left + spot.column * meter }

pub fn y_of(spot: Spot) -> Int { top + spot.row * meter }

// Returns an SVG transform that moves the origin to the spot.
pub fn move_to(spot: Spot) -> Text { "translate({x_of(spot)} {y_of(spot)})" }

// Returns the points of an SVG polyline.
pub fn points_of(spots: [Spot]) -> Text { spots.map(spot => "{x_of(spot)},{y_of(spot)}").join(" ") }
