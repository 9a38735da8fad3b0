// Times ever larger overviews, of shapes that are scattered over a drawing.
import overview { Rect, Window, arrange }
import ./desktops { labeled_drawing, square_for }
import ./timing { timed }

fn main() {
  for count in [10, 100, 1000, 10_000, 100_000] {
    (windows, area) = (labeled_drawing(count), square_for(count))
    (arranging, layout) = timed(() => arrange(windows, area))
    (closing, left) = timed(() => layout.without(0).previews.size)
    Console.print("{count} windows arranged in {arranging}, and {left} kept in {closing}")

    // The first is like the rest. There's no room for the second at the overview's scale.
    for frame in [windows[1].frame, Rect(0, 0, 20 * area.width, 10 * area.height)] {
      (opening, opened) = timed(() => layout.with_opened(Window { id: count, frame }))
      (changing, changed) = timed(() => layout.with_changed(Window { id: 0, frame }))
      Console.print("  one opened in {opening}, afresh: {opened.is_afresh}")
      Console.print("  one changed in {changing}, afresh: {changed.is_afresh}")
    }
  }
}
