// The outline of the hills around a station.
import ./units { Bearing, Elevation, WrittenNumber, full_turn }

pub data Point { bearing: Bearing, elevation: Elevation }

// A straight line joins each point to the next, and the last to the first, through north. So a
// single point makes a level skyline.
pub type Skyline { pub readonly points: List<Point>, pub readonly lowest: Elevation }
  claim @points.size > 0
  claim every j in 0..@points.size {
    every i in 0..j { @points[i].bearing < @points[j].bearing }
  }
  claim every point in @points { @lowest <= point.elevation }

// Returns none unless there's a point, and the bearings rise.
pub fn Skyline.of(take points: List<Point>) -> Skyline? {
  claim if result is some(skyline) { skyline.points == old points }

  var lowest = (try points.first()).elevation
  for at in 1..points.size {
    if points[at - 1].bearing >= points[at].bearing { return none }
    lowest = min(lowest, points[at].elevation)
  }

  Skyline { points, lowest }
}

// The angles aren't read by `read_hundredths`, because they may be in quotes.
pub Skyline is StandIn {
  fn stand_in(self) -> List<(WrittenNumber, WrittenNumber)> {
    @points.map(point => (WrittenNumber.units(point.bearing), WrittenNumber.units(point.elevation)))
  }

  rejection = "must have pairs of an azimuth, rising from 0 to 359.99, and an elevation, -90 to 90"

  fn from_stand_in(take pairs: List<(WrittenNumber, WrittenNumber)>) -> Skyline? {
    var points = List<Point>()
    for (azimuth, elevation) in pairs {
      points.push(Point {
        bearing: try Bearing.of(azimuth.units),
        elevation: try Elevation.of(elevation.units),
      })
    }

    Skyline.of(points)
  }
}

// True unless the slope that runs clockwise from `left` to `right` hides this direction.
pub spec fn is_over_slope(left: Point, right: Point, bearing: Int, elevation: Int) -> Bool {
  width = right.bearing - left.bearing + if right.bearing > left.bearing { 0 } else { full_turn }
  along = bearing - left.bearing + if bearing >= left.bearing { 0 } else { full_turn }
  along >= width or elevation * width > left.elevation * (width - along) + right.elevation * along
}

// True if the direction is above the hills. One that only touches the skyline isn't.
pub spec fn Skyline.is_clear_spec(self, bearing: Int, elevation: Int) -> Bool {
  is_over_slope(@points[@points.size - 1], @points[0], bearing, elevation)
    and every i in 1..@points.size {
      is_over_slope(@points[i - 1], @points[i], bearing, elevation)
    }
}

pub fn Skyline.is_clear(self, bearing: Bearing, elevation: Elevation) -> Bool {
  claim result == @is_clear_spec(bearing, elevation)

  // However the slopes are drawn, no surveyed point is aimed at, and open sky is never refused.
  claim if result {
    every point in @points { point.bearing != bearing or point.elevation < elevation }
  }

  claim if result { elevation > @lowest }
  claim if @points.all(point => point.elevation < elevation) { result }

  next = @points.partition_point(point => point.bearing <= bearing)
  left = @points[if next == 0 { @points.size - 1 } else { next - 1 }]
  right = @points[if next == @points.size { 0 } else { next }]
  from = if next == 0 { left.bearing - full_turn } else { left.bearing }
  to = if next == @points.size { right.bearing + full_turn } else { right.bearing }
  (elevation - left.elevation) * (to - from) > (right.elevation - left.elevation) * (bearing - from)
}

// True if the direction grazes the skyline: it would be hidden were it 0.01° lower, at its own
// bearing or 0.01° to one side.
pub spec fn Skyline.is_grazed_spec(self, bearing: Int, elevation: Int) -> Bool {
  any aside in -1..2 {
    not @is_clear_spec((bearing + aside).floor_mod(full_turn), elevation - 1)
  }
}

pub fn Skyline.is_grazed(self, bearing: Bearing, elevation: Elevation) -> Bool {
  proved require @is_clear_spec(bearing, elevation)
  claim result == @is_grazed_spec(bearing, elevation)
  claim never panics

  proof @hides_up_to_its_lowest()
  [-1, 0, 1].any(aside => not @is_clear((bearing + aside).floor_mod(full_turn), elevation - 1))
}

pub proof fn Skyline.hides_up_to_its_lowest(self) {
  claim every bearing: Bearing {
    every elevation: Elevation {
      if @is_clear_spec(bearing, elevation) { elevation > @lowest }
    }
  } by {
    prove @is_clear(bearing, elevation)
  }
}
