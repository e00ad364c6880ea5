import ./grid { Heading, Spot }
import ./layout { Layout, pipes_along }

// Follows steps such as "rrd", which means right, right and down.
pub fn path(column: Int, row: Int, steps: Str) -> List<Spot> {
  walk(
    Spot(column, row),
    steps.bytes.map(
      letter => Heading.all.first_where(it => it.name[0] == letter) else panic("not a heading")
    ),
  )
}

// Skips any step that would leave the wall.
pub fn walk(start: Spot, headings: [Heading]) -> List<Spot> {
  var spots: List<Spot> = [start]
  for heading in headings {
    if spots[spots.size - 1].next(heading) is some(next) { spots.push(next) }
  }

  spots
}

// Leaves out any pipe that would be a junction's fourth.
pub fn laid(paths: [List<Spot>]) -> Layout {
  var layout = Layout()
  for pipe in paths.flat_map(spots => pipes_along(spots)) { _ = layout.add(pipe) }
  layout
}
