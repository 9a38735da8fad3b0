// Arranges the 100,000 windows that README.md gives a time for. No proof is about speed, so this is
// what notices a step that has become quadratic.
import overview { arrange }
import /bench/desktops { labeled_drawing, square_for }
import /bench/timing { timed }

fn main() -> u8 {
  count = 100_000
  windows = labeled_drawing(count)
  (taken, kept) = timed(() => arrange(windows, square_for(count)).without(0).previews.size)
  Console.print("{kept} previews were left after {taken}")

  // The limit leaves room for a slow or busy machine.
  if kept == count - 1 and taken < 50s { 0 } else { 1 }
}
