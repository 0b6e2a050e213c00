const known = Atlas {
  towns: Map.of(
    [
      (1, Town { name: "Sarria", latitude: 42.777, longitude: -7.415 }),
      (2, Town { name: "Santiago", latitude: 42.881, longitude: -8.545 }),
      (3, Town { name: "Nowhere" }),
    ],
    entry => entry,
  ),
  paths: [],
}

test "north is up, west is left, and the towns fill the picture" {
  drawn = chart(known, [1, 2, 3], 1000.0) else panic("two towns have positions")
  (sarria, santiago) = (drawn.points[1], drawn.points[2])
  expect santiago.x.round() == 56.0 and sarria.x.round() == 944.0
  expect 0.0 < santiago.y < sarria.y < drawn.height
  expect drawn.labels(known, [1, 2, 1, 3]).map(label => copy label.text) == ["Sarria", "Santiago"]
}

test "one town is drawn in the middle, and no towns make no map" {
  expect chart(known, [1], 1000.0)?.points[1] == Point { x: 500.0, y: 100.0 }
  expect chart(known, [3], 1000.0) is none
}
