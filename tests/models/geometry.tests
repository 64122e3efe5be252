// A slow model of a walk, which uses none of the package's code. It takes each cell near the ray,
// and works out when the ray is in that cell's box.
import big

// In lowest terms, with a positive denominator.
pub data Rational { top: big.Integer, bottom: big.Integer }

fn floor_of(top: big.Integer, bottom: big.Integer) -> big.Integer {
  top.div_rem_floor(bottom)?.quotient else panic("the model divided by zero")
}

fn reduced(top: big.Integer, bottom: big.Integer) -> Rational {
  common = top.magnitude.gcd(bottom.magnitude).to_integer().mul_int(bottom.sign())
  Rational { top: floor_of(top, common), bottom: floor_of(bottom, common) }
}

pub fn number(value: Int) -> Rational {
  Rational { top: big.Integer.from_int(value), bottom: big.Integer.from_int(1) }
}

fn minus(a: Rational, b: Rational) -> Rational {
  reduced(a.top.mul(b.bottom).sub(b.top.mul(a.bottom)), a.bottom.mul(b.bottom))
}

fn over(a: Rational, b: Rational) -> Rational { reduced(a.top.mul(b.bottom), a.bottom.mul(b.top)) }

pub fn is_less(a: Rational, b: Rational) -> Bool {
  a.top.mul(b.bottom).compare(b.top.mul(a.bottom)) < 0
}

fn least(a: Rational, b: Rational) -> Rational {
  if is_less(a, b) { a } else { b }
}

fn most(a: Rational, b: Rational) -> Rational {
  if is_less(a, b) { b } else { a }
}

fn floor(a: Rational) -> Int {
  floor_of(a.top, a.bottom).to_int() else panic("it's out of range")
}

// A ray's endpoints, and the grid's cell size and origin, on one axis.
pub data Extent { from: Rational, to: Rational, size: Rational, origin: Rational }

pub data Visit { cell: List<Int>, face: Text?, entry: Rational, share: Rational }

// The times for which the whole line is between a cell's walls. A line that lies on a wall belongs
// to the cell above it.
data Stay { cell: List<Int>, face: Text?, from: Rational, to: Rational, is_owner: Bool }

fn stays_on_axis(extent: Extent, name: Str) -> List<Stay> {
  a = over(minus(extent.from, extent.origin), extent.size)
  b = over(minus(extent.to, extent.origin), extent.size)
  var stays = List<Stay>()
  for cell in floor(least(a, b)) - 1..=floor(most(a, b)) {
    if a != b {
      low = over(minus(number(cell), a), minus(b, a))
      high = over(minus(number(cell + 1), a), minus(b, a))
      face = if is_less(low, high) { "low_{name}" } else { "high_{name}" }
      stays.push(Stay {
        cell: [cell],
        face,
        from: least(low, high),
        to: most(low, high),
        is_owner: true,
      })
    } else if cell == floor(a) or number(cell + 1) == a {
      stays.push(Stay {
        cell: [cell],
        face: none,
        from: number(-1),
        to: number(2),
        is_owner: cell == floor(a),
      })
    }
  }

  stays
}

// Every cell whose box has a point in common with the ray, in order of entry.
pub fn touched(extents: [Extent]) -> List<Visit> {
  var stays: List<Stay> = [
    Stay { cell: [], face: none, from: number(0), to: number(1), is_owner: true },
  ]
  for index, extent in extents {
    slabs = stays_on_axis(extent, ["x", "y", "z"][index])
    stays = stays.flat_map(stay => slabs.filter_map(slab => overlap(stay, slab)))
  }

  var visits = stays.map(stay => Visit {
    cell: stay.cell,
    face: stay.face,
    entry: stay.from,
    share: if stay.is_owner { minus(stay.to, stay.from) } else { number(0) },
  })

  // The second sort is stable, so the first one decides its ties.
  visits.sort_by(visit => tie_breaker(visit.cell, extents))
  visits.sort_with((a, b) => is_less(a.entry, b.entry))
  visits
}

// Cells that are entered at the same moment go by z, then y, then x, each the way the ray runs.
fn tie_breaker(cell: [Int], extents: [Extent]) -> List<Int> {
  List
    .filled_by(cell.size, axis => {
      if is_less(extents[axis].to, extents[axis].from) { -cell[axis] } else { cell[axis] }
    })
    .reversed()
}

fn overlap(stay: Stay, slab: Stay) -> Stay? {
  (from, to) = (most(stay.from, slab.from), least(stay.to, slab.to))
  if is_less(to, from) { return none }
  face = if slab.from == from { slab.face } else { stay.face }
  Stay { cell: stay.cell + slab.cell, face, from, to, is_owner: stay.is_owner and slab.is_owner }
}

// The cells that hold some of the ray's length.
pub fn crossed(extents: [Extent]) -> List<Visit> {
  touched(extents).filter(visit => visit.share != number(0))
}

// Those cells, with each gap between two of them bridged along x, then y, then z.
pub fn staircase(extents: [Extent]) -> List<Visit> {
  var visits = List<Visit>()
  for target in crossed(extents) {
    var cell = copy (visits.last()?.cell else target.cell)
    for axis, name in ["x", "y", "z"][..extents.size] {
      if cell[axis] == target.cell[axis] { continue }
      face = if cell[axis] < target.cell[axis] { "low_{name}" } else { "high_{name}" }
      cell[axis] = target.cell[axis]
      if cell != target.cell {
        visits.push(Visit { cell, face, entry: target.entry, share: number(0) })
      }
    }

    visits.push(target)
  }

  visits
}

// What's left of a walk in a grid that has edges.
pub fn within(visits: [Visit], low: [Int], high: [Int]) -> List<Visit> {
  visits.filter(visit => is_within(visit.cell, low, high))
}

fn is_within(cell: [Int], low: [Int], high: [Int]) -> Bool {
  for axis, index in cell {
    if index < low[axis] or index > high[axis] { return false }
  }

  true
}
