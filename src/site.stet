// What the geologist logged. Lengths are whole millimetres, so that which side of a contact or a
// fault something is on never depends on rounding.
import ./rock_class { Rqd }

// These ranges are wider than any site, and keep the product of two lengths within an Int.
pub type Chainage = Int where -1_000_000_000 <= it <= 1_000_000_000
pub type Elevation = Int where -100_000_000 <= it <= 100_000_000
pub type Depth = Int where 0 <= it <= 100_000_000  // This is measured down from a collar.

pub const metre = 1000

pub type Metres = Decimal(3)

// A position in Site.formation_names.
pub type Formation = distinct Int

// A position in Site.faults.
pub type FaultId = distinct Int

// A point may be as low as the deepest hole under the lowest collar, and as high as the crown of
// the tallest tunnel on the highest floor.
pub data Point { chainage: Chainage, elevation: Int } where -200_000_000 <= elevation <= 100_030_000

pub data Span { top: Depth, bottom: Depth } where top < bottom
pub data Interval { span: Span, formation: Formation }
pub data Run { span: Span, rqd: Rqd }

// Each of these is in order of depth, and has no overlaps. The searches down a hole rely on that.
pub type Intervals = List<Interval>
  where every i in 1..it.size { it[i - 1].span.bottom <= it[i].span.top }

pub type Runs = List<Run> where every i in 1..it.size { it[i - 1].span.bottom <= it[i].span.top }

// A vertical hole.
pub data Borehole {
  name: Text,
  chainage: Chainage,
  collar: Elevation,
  intervals: Intervals = [],
  runs: Runs = [],
}

// The endless straight line through two points.
pub data Fault { name: Text, from: Point, to: Point } where from != to

// These are in order of chainage, and no two share one.
pub type Boreholes = List<Borehole>
  where it.size >= 2 and every i in 1..it.size { it[i - 1].chainage < it[i].chainage }

pub type TunnelHeight = Int where 0 < it <= 30_000

// The floor runs straight from each of its points to the next, and the crown is `height` above it.
pub data Tunnel { height: TunnelHeight, floor: Floor }

pub type Floor = List<FloorPoint>
  where it.size >= 2 and every i in 1..it.size { it[i - 1].chainage < it[i].chainage }

pub data FloorPoint { chainage: Chainage, elevation: Elevation }

pub data Site {
  title: Text?,
  formation_names: List<Text>,
  boreholes: Boreholes,
  faults: List<Fault>,
  tunnel: Tunnel?,
}

// A depth at a contact is in the formation below it.
pub spec fn is_logged(intervals: [Interval], depth: Int, formation: Formation) -> Bool {
  any interval in intervals {
    interval.formation == formation and interval.span.top <= depth < interval.span.bottom
  }
}

// The types compare only neighbors, which is quick to check. These say it of any two items.
pub spec fn intervals_descend(intervals: [Interval]) -> Bool {
  every j in 0..intervals.size {
    every i in 0..j { intervals[i].span.bottom <= intervals[j].span.top }
  }
}

pub spec fn runs_descend(runs: [Run]) -> Bool {
  every j in 0..runs.size {
    every i in 0..j { runs[i].span.bottom <= runs[j].span.top }
  }
}

pub spec fn chainages_rise(holes: [Borehole]) -> Bool {
  every j in 0..holes.size {
    every i in 0..j { holes[i].chainage < holes[j].chainage }
  }
}

pub proof fn logs_are_in_order(hole: Borehole) {
  claim intervals_descend(hole.intervals)
  claim runs_descend(hole.runs)
}

pub proof fn boreholes_are_in_order(holes: Boreholes) { claim chainages_rise(holes) }

pub fn metres_text(millimetres: Int) -> Text {
  Metres.units(millimetres).text().without_trailing_zeros()
}

pub fn Span.text(self) -> Text { "{metres_text(@top)} to {metres_text(@bottom)} m" }

pub fn Span.middle(self) -> Depth {
  claim 0 <= (@bottom - result) - (result - @top) <= 1

  (@top + @bottom) / 2
}

pub fn Span.overlaps(self, other: Span) -> Bool { @top < other.bottom and other.top < @bottom }

pub fn Site.formation_name(self, formation: Formation) -> Str { @formation_names[Int(formation)] }

pub fn Site.fault_name(self, fault: FaultId) -> Str { @faults[Int(fault)].name }

pub fn Site.highest_collar(self) -> Int {
  @boreholes.map(hole => hole.collar).max() else panic("a site has boreholes")
}

// The elevation of the lowest hole's end, which is where the section stops.
pub fn Site.lowest_end(self) -> Int {
  claim every hole in @boreholes { result <= hole.collar - hole.depth() }
  claim any hole in @boreholes { result == hole.collar - hole.depth() }

  @boreholes.map(hole => hole.collar - hole.depth()).min() else panic("a site has boreholes")
}

// The depth at which the hole's logs end.
pub fn Borehole.depth(self) -> Depth {
  spec bottoms =
    @intervals.map(interval => interval.span.bottom) + @runs.map(run => run.span.bottom)
  claim every bottom in bottoms { bottom <= result }
  claim bottoms.has(result) or (bottoms.is_empty() and result == 0)

  max(@intervals.last()?.span.bottom else 0, @runs.last()?.span.bottom else 0)
}

pub fn Borehole.point_at(self, depth: Depth) -> Point {
  Point { chainage: @chainage, elevation: @collar - depth }
}

// The corners of the tunnel's outline: along the floor, and then back along the crown.
pub fn Tunnel.corners(self) -> List<Point> {
  @floor.map(point => point.raised(0)) + @floor.reversed().map(point => point.raised(@height))
}

pub fn FloorPoint.raised(self, by: Int) -> Point {
  Point { chainage: @chainage, elevation: @elevation + by }
}
