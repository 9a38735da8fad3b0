// Arranges twelve windows, which has to fit in a frame even where their cuts are all tried.
import overview { Rect, Window, arrange }
import /bench/timing { timed }

const frame_time = 16ms

// The slowest desktop that a search found. It cuts a group, and most other cuts fit at its size.
const frames_and_groups = [
  (Rect(200, 150, 800, 250), 4),
  (Rect(750, 700, 50, 50), 4),
  (Rect(850, 150, 100, 200), 5),
  (Rect(450, 350, 100, 25), 4),
  (Rect(400, 700, 50, 25), 0),
  (Rect(900, 550, 50, 25), 1),
  (Rect(500, 150, 50, 25), 1),
  (Rect(600, 700, 50, 50), 4),
  (Rect(250, 250, 50, 50), 4),
  (Rect(500, 950, 100, 25), 2),
  (Rect(100, 800, 100, 50), 5),
  (Rect(850, 300, 50, 50), 3),
]

fn main() -> u8 {
  windows = List.filled_by(frames_and_groups.size, id => {
    (frame, group) = frames_and_groups[id]
    Window { id, frame, group }
  })

  (taken, layout) = timed(() => arrange(windows, Rect(0, 0, 1850, 1000)), tries: 100)
  if layout.previews.size != windows.size { panic("each window has a preview") }
  Console.print("{windows.size} windows were arranged in {taken}")
  if taken < frame_time { 0 } else { 1 }
}
