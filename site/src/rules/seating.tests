import ../steps { count_of }

test "an open seat belongs to the round whose tie-break it awaits" {
  count = count_of(3, [[300], [150, 150]])
  expect seats(count) == [:held(Position { bloc: 0, member: 0 }), :open(:within(1)), :open(:among)]
}

test "a chamber of any size has its seats from left to right, and no two overlap" {
  for size in 1..=200 {
    Plan { points, seat_radius } = plan(size)
    expect points.size == size
    expect points.map(point => point.turn) == points.map(point => point.turn).sorted()
    centers = points.map(point => (point.x(), point.y()))
    for i, (x, y) in centers {
      expect points[i].radius + seat_radius <= 1.0 and y + seat_radius <= 0.0
      expect centers[..i].all(other => (other.0 - x).hypot(other.1 - y) > 2.0 * seat_radius)
    }
  }
}
