import ./geometry { Rect }
import ./input { Options, Window }
import ./preview { preview_at }

test "a preview's drift is from its center to its home, as a share of the area" {
  (window, area) = (Window { id: 0, frame: Rect(300, 100, 200, 100) }, Rect(0, 0, 1000, 500))
  stage = Stage([window], area, Options {})
  (x, y, expected) = each((300, 100, 0.0), (50, 100, 0.25), (300, 350, 0.5))
  expect drift_of(preview_at(stage.tile(window, 200), 0, x, y), stage) == expected
}
