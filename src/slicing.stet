// Cuts the tunnel into the slices that its schedule is made of.
import ./blocks { offset }
import ./site { Chainage, Fault, FloorPoint, Point, Tunnel, TunnelHeight, metre }

const centimetre = 10

// A straight length of the tunnel, from one of its floor's points to the next.
pub data Leg { start: FloorPoint, end: FloorPoint, height: TunnelHeight }

// The part of a leg between two chainages, from the floor to the crown.
pub data TunnelSlice { leg: Leg, from: Chainage, to: Chainage }
  where leg.start.chainage <= from < to <= leg.end.chainage

// The slices go from one chainage to the other, with no gap or overlap.
pub spec fn covers(slices: [TunnelSlice], from: Int, to: Int) -> Bool {
  if slices.is_empty() { return from == to }
  slices[0].from == from
    and slices[slices.size - 1].to == to
    and every i in 1..slices.size { slices[i - 1].to == slices[i].from }
}

// The slice is on one of the tunnel's legs and within one metre, and goes to the end of either.
spec fn is_cut_from(tunnel: Tunnel, slice: TunnelSlice) -> Bool {
  slice.leg.height == tunnel.height
    and (any i in 1..tunnel.floor.size {
      slice.leg.start == tunnel.floor[i - 1] and slice.leg.end == tunnel.floor[i]
    })
    and slice.from.floor_div(1000) == (slice.to - 1).floor_div(1000)
    and (slice.to % 1000 == 0 or slice.to == slice.leg.end.chainage)
}

// There's a cut at every whole metre, and at each of the floor's points.
pub fn slices_of(tunnel: Tunnel) -> List<TunnelSlice> {
  claim covers(result, tunnel.floor[0].chainage, tunnel.floor[tunnel.floor.size - 1].chainage)
  claim every slice in result { is_cut_from(tunnel, slice) }

  var slices = List<TunnelSlice>()
  for i in 1..tunnel.floor.size {
    invariant covers(slices, tunnel.floor[0].chainage, tunnel.floor[i - 1].chainage)

    leg = Leg { start: tunnel.floor[i - 1], end: tunnel.floor[i], height: tunnel.height }
    var from = leg.start.chainage
    while from < leg.end.chainage {
      to = min((from.floor_div(metre) + 1) * metre, leg.end.chainage)
      slices.push(TunnelSlice { leg, from, to })
      from = to
    }
  }

  slices
}

pub fn TunnelSlice.middle(self) -> Chainage {
  claim 0 <= (@to - result) - (result - @from) <= 1

  (@from + @to).floor_div(2)
}

// The points that the slice is judged at. They're on the vertical at its middle: at the floor, at
// every centimetre up from there, and at the crown.
pub fn TunnelSlice.points(self) -> List<Point> {
  spec length = @leg.end.chainage - @leg.start.chainage
  spec exact_floor = @leg.start.elevation * (@leg.end.chainage - @middle())
    + @leg.end.elevation * (@middle() - @leg.start.chainage)
  claim every point in result { point.chainage == @middle() }
  claim result.size >= 2 and 0 <= exact_floor - result[0].elevation * length < length
  claim every i in 1..result.size - 1 { result[i].elevation == result[0].elevation + 10 * i }
  claim result[result.size - 1].elevation == result[0].elevation + @leg.height
  claim 0 < result[result.size - 1].elevation - result[result.size - 2].elevation <= 10

  Leg { start, end, height } = @leg
  chainage = @middle()
  rise = (end.elevation - start.elevation) * (chainage - start.chainage)
  floor = start.elevation + rise.floor_div(end.chainage - start.chainage)
  List.filled_by(height.ceil_div(centimetre) + 1, step => Point {
    chainage,
    elevation: floor + min(step * centimetre, height),
  })
}

// A fault is straight, so it misses the slice just if all four corners are on one side of it.
pub fn TunnelSlice.touches(self, fault: Fault) -> Bool {
  corners = [
    @leg.offset_at(fault, @from, 0),
    @leg.offset_at(fault, @to, 0),
    @leg.offset_at(fault, @from, @leg.height),
    @leg.offset_at(fault, @to, @leg.height),
  ]
  corners.any(corner => corner <= 0) and corners.any(corner => corner >= 0)
}

// A sloping floor passes between whole millimetres, so this is multiplied by the leg's length to
// keep it exact.
fn Leg.offset_at(self, fault: Fault, chainage: Int, above_floor: Int) -> i128 {
  i128(offset(fault, @start.raised(above_floor))) * (@end.chainage - chainage)
    + i128(offset(fault, @end.raised(above_floor))) * (chainage - @start.chainage)
}
