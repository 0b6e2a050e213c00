// Works out where towns and their names go on a map.
import ../../share/geography { Town, TownId }
import ../../src/atlas { Atlas }

pub data Point { x: F64, y: F64 }

// `drop` is how much further below its town a name had to go to find room.
pub data Label { key town: TownId, text: Text, at: Point, drop: F64 = 0.0 }

// `points` has every town that has a position, even one that falls outside the picture.
pub data Chart { width: F64, height: F64, points: Map<TownId, Point> }

const margin = 56.0
const letter_width = 7.0
const line_height = 15.0

// At northern Spain's latitude, a degree of longitude is this share of one of latitude.
const longitude_scale = 0.735

// A short walk is still shown among its neighbors.
const least_degrees = 0.5

// Fits the `featured` towns into a picture. Returns none if none of them has a position.
pub fn chart(known: Atlas, featured: [TownId], width: F64) -> Chart? {
  shown = featured.filter_map(id => flatten(try known.towns.get(id)))
  (left, right) = (try shown.map(point => point.x).min(), try shown.map(point => point.x).max())
  (top, bottom) = (try shown.map(point => point.y).min(), try shown.map(point => point.y).max())
  scale = min(
    (width - 2.0 * margin) / max(right - left, least_degrees),
    (360.0 - 2.0 * margin) / max(bottom - top, least_degrees / 4.0),
  )
  height = max(200.0, (bottom - top) * scale + 2.0 * margin)

  var points = Map<TownId, Point>()
  for id, town in known.towns {
    flat = flatten(town) else continue
    points[id] = Point {
      x: width / 2.0 + (flat.x - (left + right) / 2.0) * scale,
      y: height / 2.0 + (flat.y - (top + bottom) / 2.0) * scale,
    }
  }

  Chart { width, height, points }
}

fn flatten(town: Town) -> Point? {
  Point { x: F64(try town.longitude) * longitude_scale, y: -F64(try town.latitude) }
}

// Names as many of these towns as there's room for, above or below each. Earlier ones go first,
// and the very first goes as far down as it needs to.
pub fn Chart.labels(self, known: Atlas, wanted: [TownId]) -> List<Label> {
  var labels = List<Label>()
  for id in wanted {
    (some(point), some(town)) = (@points.get(id), known.towns.get(id)) else continue
    half = half_width(town.name)
    x = max(half, min(point.x, @width - half))
    places = [point.y - 12.0, point.y + 21.0].map(y => Label {
      town: id,
      text: town.name,
      at: Point { x, y },
    })

    if places.first_where(place => @has_room(place, labels)) is some(label) {
      labels.push(label)
    } else if wanted.first() == id and labels.is_empty() and @lowered(places[1]) is some(label) {
      labels.push(label)
    }
  }

  labels
}

fn Chart.lowered(self, take label: Label) -> Label? {
  while label.at.y + line_height < @height {
    label.at.y += line_height / 2.0
    label.drop += line_height / 2.0
    if @has_room(label, []) { return label }
  }

  none
}

fn Chart.has_room(self, label: Label, others: [Label]) -> Bool {
  half = half_width(label.text)
  covers_a_town = @points.any((id, point) => {
    id != label.town
      and (point.x - label.at.x).abs() < half
      and (point.y - label.at.y + 4.0).abs() < 10.0
  })

  not covers_a_town and others.all(other => other.town != label.town and are_apart(label, other))
}

// The room above a name that has dropped is kept clear, for the line that points to its town.
fn are_apart(a: Label, b: Label) -> Bool {
  (a.at.x - b.at.x).abs() > half_width(a.text) + half_width(b.text)
    or a.at.y - a.drop - b.at.y > line_height
    or b.at.y - b.drop - a.at.y > line_height
}

fn half_width(text: Str) -> F64 { F64(text.char_count()) * letter_width / 2.0 + 6.0 }
