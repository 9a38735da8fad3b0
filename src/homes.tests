fn homes_of(frames: [Rect]) -> List<(Int, Int)> {
  windows = frames.map(frame => Window { id: 0, frame })
  homes = Homes(windows, Rect(0, 0, 1000, 500))
  windows.map(window => (homes.x(window), homes.y(window)))
}

test "windows inside the area are at home" {
  expect homes_of([Rect(100, 100, 200, 100), Rect(900, 0, 0, 0)]) == [(200, 150), (900, 0)]
}

test "windows on another screen are brought over together" {
  expect homes_of([Rect(5000, 0, 200, 100), Rect(5400, 0, 200, 100)]) == [(500, 50), (900, 50)]
}

test "a desktop that's larger than the area is squeezed into it" {
  expect homes_of([Rect(-2000, 0, 400, 1000), Rect(1600, 0, 400, 200)]) == [(50, 250), (950, 50)]
}
