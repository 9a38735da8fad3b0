// Large desktops, for the benchmark and the scripts in test/.
import overview { Extent, Rect, Window }
import random

// Shapes that are scattered over a drawing, without captions or groups.
pub fn scattered(count: Size) -> List<Window> {
  var rng = random.new(1)
  List.filled_by(count, id => Window { id, frame: draw_frame(edit rng) })
}

// Such shapes with captions of many widths, and half of them in groups.
pub fn labeled_drawing(count: Size) -> List<Window> {
  var rng = random.new(1)
  half_grouped(List.filled_by(count, id => {
    Window { id, frame: draw_frame(edit rng), caption: Extent(rng.below(80), 16) }
  }))
}

pub fn half_grouped(windows: [Window]) -> List<Window> {
  windows.map(each => Window { ..each, group: if each.id % 2 == 0 { each.id % 50 } else { none } })
}

// An area that gives each window about 150 by 150 pixels.
pub fn square_for(count: Size) -> Rect { Rect(0, 0, 150 * count.isqrt(), 150 * count.isqrt()) }

fn draw_frame(edit rng: random.Rng) -> Rect {
  Rect(rng.below(9000), rng.below(9000), 1 + rng.below(2000), 1 + rng.below(1200))
}
