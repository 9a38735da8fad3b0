import overview { Direction, Options, Rect, arrange }
import ./helpers { Count, center_x, desktop, numbered, screen }

test "a grid's neighbors are on its four sides, and its edges don't wrap around" {
  layout = arrange(numbered(List.filled(9, screen)), screen)
  expect Direction.all.map(direction => layout.neighbor(4, direction)) == [3, 5, 1, 7]
  expect Direction.all.map(direction => layout.neighbor(2, direction)) == [1, none, none, 5]
  expect Direction.all.map(direction => layout.neighbor(6, direction)) == [none, 7, 3, none]
  expect layout.neighbor(99, each(Direction.all)) is none
}

test "empty previews at the same spot can still be told apart" {
  layout = arrange(numbered(List.filled(2, Rect(5, 5, 0, 0))), screen, Options { gap: 0 })
  expect layout.neighbor(0, :right) == 1 and layout.neighbor(1, :left) == 0
}

test "a tie for up or down goes to the left" {
  // The window in the middle row is centered between those above it, and those below.
  frames = [
    Rect(100, 0, 200, 100),
    Rect(500, 0, 200, 100),
    Rect(300, 300, 200, 100),
    Rect(100, 600, 200, 100),
    Rect(500, 600, 200, 100),
  ]

  layout = arrange(numbered(frames), screen)
  expect layout.previews.map(preview => preview.frame) == frames
  expect layout.neighbor(2, :up) == 0 and layout.neighbor(2, :down) == 3
}

test "up and down choose the nearest center" (seed: u32, count: Count) {
  layout = arrange(desktop(seed, count), screen)
  for here in layout.previews {
    for direction in [Direction.up, Direction.down] {
      id = layout.neighbor(here.window.id, direction) else continue
      next = layout.preview(id) else panic("a neighbor has a preview")
      x = center_x(here.frame)
      for other in layout.previews.filter(preview => preview.row == next.row) {
        expect (center_x(next.frame) - x).abs() <= (center_x(other.frame) - x).abs()
      }
    }
  }
}

test "the arrow keys reach every preview from any other" (seed: u32, count: Count, pick: u8) {
  layout = arrange(desktop(seed, count), screen)
  var reached: List<Int> = [Int(pick) % count], visited = 0
  while visited < reached.size {
    for direction in Direction.all {
      if layout.neighbor(reached[visited], direction) is some(next) { reached.push_unique(next) }
    }

    visited += 1
  }

  expect reached.size == count
}
