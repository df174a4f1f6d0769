// The drawing behind the map's rows. A bed shows how much could pass, and its water how much does.
import ../exercise
import ../rules/allocation { Allocation }
import ../rules/outline { Row }
import ../rules/outlook
import ../water

const user_height = 29.0
const channel_height = 44.0
const indent = 37.0
pub const margin = 22.0
const bend = 16.0
const widest_bed = 23.0

// Where a row's middle is, and where its stretch of its source begins, which is at the row above it
// that has the same source.
pub data Spot { x: F64, y: F64, source_x: F64, source_y: F64 }

pub fn height_of(row: Row) -> F64 {
  if row.stop is :user(_) { user_height } else { channel_height }
}

pub fn spots(rows: [Row]) -> List<Spot> {
  var found = List<Spot>(), reached = List<F64>(), top = 0.0
  for row in rows {
    (x, y) = (margin + indent * F64(row.depth), top + height_of(row) / 2.0)
    reached.push(y)
    found.push(Spot { x, y, source_x: x - indent, source_y: reached[row.fed_by] })
    reached[row.fed_by] = max(y - bend, reached[row.fed_by])
    top += height_of(row)
  }

  found
}

// How far the drawing reaches to the right of the river, where there's room for it.
pub fn spread(places: [Spot]) -> F64 {
  max((places.map(spot => spot.x).max() else margin) - margin, indent)
}

// Widths go by the square root, so that a ditch can still be seen beside the river.
fn width_of(flow: Int, widest: Int) -> F64 {
  if flow == 0 { return 0.0 }
  max(widest_bed * min(F64(flow) / F64(widest), 1.0).sqrt(), 1.5)
}

// A row has two reaches: a stretch of its source, and the bend that leaves it.
data Reach { path: Text, room: Int, flow: Int }

fn reaches(shared: Allocation, rows: [Row], places: [Spot]) -> List<Reach> {
  var found = List<Reach>()
  for at in 1..rows.size {
    (spot, stop, ahead) = (places[at], rows[at].stop, outline.still_to_feed(rows, at))
    source_room = outline.room(shared.network, rows[rows[at].fed_by].stop)
    found.push(Reach {
      path: "M{spot.source_x} {spot.source_y} V{spot.y - bend}",
      room: min(source_room, ahead.sum(later => outline.room(shared.network, later))),
      flow: ahead.sum(later => outline.intake(shared, later)),
    })

    found.push(Reach {
      path: "M{spot.source_x} {spot.y - bend} q0 {bend} {bend} {bend} H{spot.x}",
      room: outline.room(shared.network, stop),
      flow: outline.intake(shared, stop),
    })
  }

  found
}

// The way that a user's water takes, in pieces from the user back up to the river.
fn route_to(user: Size, rows: [Row], places: [Spot]) -> Text {
  var path = "", at = rows.find_where(row => row.stop == :user(user)) else return ""
  while at != 0 {
    (spot, source) = (places[at], places[rows[at].fed_by])
    path.add("M{source.x} {source.y} V{spot.y - bend} q0 {bend} {bend} {bend} H{spot.x}")
    at = rows[at].fed_by
  }

  path
}

pub view Waterways(rows: [Row], places: [Spot]) {
  live all = reaches(water.shown, rows, places)
  live widest = outlook.top_supply(exercise.network)
  live height = rows.sum(row => height_of(row))

  <svg
    viewBox="{margin} 0 {spread(places)} {@height}"
    preserveAspectRatio="none"
    height={@height}
    aria-hidden="true"
  >
    // Every bed is drawn before any water, so that the water runs unbroken through the junctions.
    for at, reach in @all key at {
      <path class="bed" d={reach.path} stroke-width={width_of(reach.room, @widest) + 3.0}/>
    }
    for at, reach in @all key at {
      <path class="stream" d={reach.path} stroke-width={width_of(reach.flow, @widest)}/>
    }
    // The ripples run for a while after each change, and then rest, which spares the battery.
    <g key={water.shown.water.flows}>
      for at, reach in @all key at {
        if reach.flow > 0 { <path class="ripple" d={reach.path}/> }
      }
    </g>
    if water.subject is some(user) { <path class="route" d={route_to(user, rows, places)}/> }
  </svg>
}
