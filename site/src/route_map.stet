// A map of the paths, on which a walk can be picked out.
import extra/zoomable { Zoomable }
import ../../share/geography { Stretch, TownId }
import ../../src/atlas { Atlas }
import ./map_layout { Chart }

pub type Tone = unwalked | credited | doubtful | uncredited | ride

// With no `stamped` towns, it shows all the paths. `usual_width` is about how many pixels it gets
// on a wide screen, which decides how many names fit.
pub view RouteMap(
  known: Atlas,
  usual_width: F64,
  stamped: List<TownId> = [],
  tones: Map<Stretch, Tone> = Map(),
  rides: Set<Stretch> = Set(),
) {
  var window_width = Window.size().0
  live width = room_for_map(F64(@window_width), usual_width)
  live named = if stamped.is_empty() { landmarks_first(known) } else { ends_first(stamped) }
  live passed = tones.keys().flat_map(ends => [ends.0, ends.1])
  live drawn = with_duplicates(known, @named + @passed)

  task follow_window {
    loop {
      await Window.wait_for(["resize"])
      @window_width = Window.size().0
    }
  }

  chart = map_layout.chart(@drawn, @named + @passed, @width) else return

  <Zoomable label="Map" class="map">
    <svg viewBox="0 0 {chart.width} {chart.height}" role="img" aria-label="Map of the paths">
      for listed in known.paths if not tones.has(listed.ends) {
        <PathLine chart={chart} ends={listed.ends} tone={:unwalked}/>
      }
      // A certified walk may have used a path that has since been removed.
      for ends, tone in tones key ends { <PathLine chart={chart} ends={ends} tone={tone}/> }
      // A ride goes on top, since the same ground may also have been walked.
      for ends in rides key ends { <PathLine chart={chart} ends={ends} tone={:ride}/> }
      for id, point in chart.points key id {
        is_stamped = stamped.has(id)
        <circle
          cx={point.x}
          cy={point.y}
          r={if is_stamped { 5.5 } else { 3.0 }}
          class.stamped={is_stamped}
        >
          <title>{@drawn.towns.get(id)?.name else ""}</title>
        </circle>
      }
      for label in chart.labels(@drawn, @named + @passed) {
        if label.drop > 0.0 {
          town = chart.points[label.town]
          <path class="pointer" d="M {town.x} {town.y + 4.0} V {label.at.y - 11.0}"/>
        }
        <text x={label.at.x} y={label.at.y}>{label.text}</text>
      }
    </svg>
  </Zoomable>
}

// A certified walk may pass through a town that has since been merged.
fn with_duplicates(take known: Atlas, wanted: [TownId]) -> Atlas {
  for id, duplicate in known.duplicates {
    if wanted.has(id) { known.towns[id] = duplicate.town }
  }

  known
}

// A map is laid out for about as many pixels as it gets, so that its names keep their size. This
// follows style.css, since measuring the element would make every test with a map need Chromium.
fn room_for_map(window_width: F64, usual_width: F64) -> F64 {
  // Below 60rem, nothing is beside the map.
  if window_width < 960.0 { return max(window_width - 48.0, 200.0) }
  usual_width - max(1200.0 - window_width, 0.0)
}

view PathLine(chart: Chart, ends: Stretch, tone: Tone) {
  (some(from), some(to)) = (chart.points.get(ends.0), chart.points.get(ends.1)) else return

  <line class={tone.name} x1={from.x} y1={from.y} x2={to.x} y2={to.y}/>
}

fn ends_first(stamped: [TownId]) -> List<TownId> {
  [stamped.first(), stamped.last()].filter_map(id => id) + stamped
}

// The towns where Caminos meet or end are the ones that people know, and the more the better.
fn landmarks_first(known: Atlas) -> List<TownId> {
  var caminos_at = Map.of(known.towns.keys(), id => (id, List<Text>()))
  for listed in known.paths {
    for id in [listed.ends.0, listed.ends.1] {
      caminos_at.get_or_insert(id, []).push(listed.path.way)
    }
  }

  known.towns.keys().sorted_by(id => (caminos_at[id].size == 2, -Set.of(caminos_at[id]).size))
}
