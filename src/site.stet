// What the geologist logged. Lengths are whole millimetres, so that which side of a contact or a
// fault something is on never depends on rounding.
import ./rock_class { Rqd }

// These ranges are wider than any site, and keep the product of two lengths within an Int.
pub type Chainage = Int where -1_000_000_000 <= it <= 1_000_000_000
pub type Elevation = Int where -100_000_000 <= it <= 100_000_000
pub type Depth = Int where 0 <= it <= 100_000_000  // This is measured down from a collar.

pub type Metres = Decimal(3)

// A position in Site.formation_names.
pub type Formation = distinct Int

// A point may be as low as the deepest hole under the lowest collar.
pub data Point { chainage: Chainage, elevation: Int } where -200_000_000 <= elevation <= 100_000_000

pub data Span { top: Depth, bottom: Depth } where top < bottom
pub data Interval { span: Span, formation: Formation }
pub data Run { span: Span, rqd: Rqd }

// A vertical hole. Its intervals are in order of depth and don't overlap, and so are its runs.
pub data Borehole {
  name: Text,
  chainage: Chainage,
  collar: Elevation,
  intervals: List<Interval> = [],
  runs: List<Run> = [],
}

// The endless straight line through two points.
pub data Fault { name: Text, from: Point, to: Point } where from != to

// The boreholes are in order of chainage, and no two share one.
pub data Site {
  title: Text?,
  formation_names: List<Text>,
  boreholes: List<Borehole>,
  faults: List<Fault>,
} where boreholes.size >= 2 and boreholes.all(hole => has_one_formation_per_depth(hole))

fn has_one_formation_per_depth(hole: Borehole) -> Bool {
  hole.intervals.all(a => hole.intervals.all(b => a == b or not a.span.overlaps(b.span)))
}

pub fn metres_text(millimetres: Int) -> Text {
  Metres.units(millimetres).text().without_trailing_zeros()
}

pub fn Span.text(self) -> Text { "{metres_text(@top)} to {metres_text(@bottom)} m" }

pub fn Span.middle(self) -> Depth { (@top + @bottom) / 2 }

pub fn Span.overlaps(self, other: Span) -> Bool { @top < other.bottom and other.top < @bottom }

pub fn Site.formation_name(self, formation: Formation) -> Str { @formation_names[Int(formation)] }

// The depth at which the hole's logs end.
pub fn Borehole.depth(self) -> Depth {
  max(@intervals.last()?.span.bottom else 0, @runs.last()?.span.bottom else 0)
}

pub fn Borehole.point_at(self, depth: Depth) -> Point {
  Point { chainage: @chainage, elevation: @collar - depth }
}
