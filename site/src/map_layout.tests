import ../../share/geography { Degrees }

const known = Atlas {
  towns: Map.of(
    [
      (1, Town { name: "Sarria", latitude: 42.777, longitude: -7.415 }),
      (2, Town { name: "Santiago", latitude: 42.881, longitude: -8.545 }),
      (3, Town { name: "Nowhere" }),
    ],
    entry => entry,
  ),
  paths: [],
}

test "north is up, west is left, and the towns fill the picture" {
  drawn = chart(known, [1, 2, 3], 1000.0) else panic("two towns have positions")
  (sarria, santiago) = (drawn.points[1], drawn.points[2])
  expect santiago.x.round() == 56.0 and sarria.x.round() == 944.0
  expect 0.0 < santiago.y < sarria.y < drawn.height
  expect drawn.labels(known, [1, 2, 1, 3]).map(label => copy label.text) == ["Sarria", "Santiago"]
}

test "one town is drawn in the middle, and no towns make no map" {
  expect chart(known, [1], 1000.0)?.points[1] == Point { x: 500.0, y: 100.0 }
  expect chart(known, [3], 1000.0) is none
}

type Tenths = Int where 0 <= it <= 9
type Letters = Int where 1 <= it <= 30
type Pixels = Int where 280 <= it <= 1200

test "however crowded the map, the first town is named, and no name covers another or a town" (
  places: List<(Tenths, Tenths, Letters)>,
  width: Pixels,
) {
  var crowded = Atlas { towns: Map(), paths: [] }
  for id, (north, east, letters) in places {
    crowded.towns[id] = Town {
      name: "m".repeat(letters),
      latitude: Degrees.units(42_000_000 + north * 30_000),
      longitude: Degrees.units(-8_000_000 + east * 300_000),
    }
  }

  drawn = chart(crowded, crowded.towns.keys(), F64(width)) else return
  labels = drawn.labels(crowded, crowded.towns.keys())
  expect labels.first()?.town == 0
  for label in labels {
    expect 12.0 <= label.at.y <= drawn.height - 3.0
    for other in labels.filter(it => it.town != label.town) {
      expect not is_under(Point { x: other.at.x, y: other.at.y - 4.0 }, label)
    }

    for id, point in drawn.points { expect id == label.town or not is_under(point, label) }
  }
}

fn is_under(point: Point, label: Label) -> Bool {
  (point.x - label.at.x).abs() < 3.5 * F64(label.text.size)
    and label.at.y - 12.0 < point.y < label.at.y + 3.0
}
