// Where the arrow keys lead. Previews are named by their positions in reading order.
import ./geometry { doubled_center_x }
import ./preview { Preview }

pub type Direction = left | right | up | down

pub fn step(previews: [Preview], at: Size, direction: Direction) -> Size? {
  require at < previews.size

  here = previews[at]
  match direction {
    :left => if previews.get(at - 1)?.row == here.row { at - 1 } else { none }
    :right => if previews.get(at + 1)?.row == here.row { at + 1 } else { none }
    :up => nearest_in_row(
      previews,
      try previews.last_where(other => other.row < here.row)?.row,
      here,
    )
    :down =>
      nearest_in_row(previews, try previews.first_where(other => other.row > here.row)?.row, here)
  }
}

// A tie goes to the one on the left.
fn nearest_in_row(previews: [Preview], row: Size, here: Preview) -> Size? {
  center = doubled_center_x(here.frame)
  try previews.find_min_by(
    other => (other.row != row, (doubled_center_x(other.frame) - center).abs())
  )
}
