// Makes rays and their grids, as every small case or from generated values, and checks that a
// walk's shares fit one.
import gridray { Block, Fraction, Ray, Shares, Step }
import ../helpers { point }

pub data Scene<n> {
  from: [Fraction; n],
  to: [Fraction; n],
  cell_size: [Fraction; n],
  origin: [Fraction; n] = [Fraction(0); n],
  edges: Block<n>? = none,
}

pub fn Scene.ray<n>(self) -> Ray<n> {
  endless = Ray(@from, @to, @cell_size, @origin)
  if @edges is some(edges) { endless.with_edges(edges.low, edges.high) } else { endless }
}

pub fn Scene.has<n>(self, cell: [Int; n]) -> Bool { @edges?.has(cell) else true }

// Whether the whole ray is on the low wall of the cells that have this index on this axis.
pub fn Scene.lies_on<n>(self, axis: Int, index: Int) -> Bool {
  @from[axis] == @to[axis] and @from[axis] == @wall(axis, index)
}

fn Scene.wall<n>(self, axis: Int, index: Int) -> Fraction {
  Fraction(index).mul(@cell_size[axis]).add(@origin[axis])
}

// The same ray, flattened onto the grid's high side on this axis.
pub fn Scene.onto_high_side<n>(self, axis: Int) -> Scene<n> {
  edges = @edges else panic("it has edges")
  var scene = self
  scene.from[axis] = @wall(axis, edges.high[axis] + 1)
  scene.to[axis] = scene.from[axis]
  scene
}

// Tries every ray whose coordinates are among these numbers of half cells. Many of those start on,
// end on or run along a boundary, or meet a corner.
pub fn each_small_scene<n, E>(halves: [Int], check: fn(Scene<n>) fails E) fails E {
  for choice in 0..halves.size.pow(2 * n) {
    var from = [0; n], to = [0; n]
    for axis in 0..n {
      from[axis] = halves[choice / halves.size.pow(axis) % halves.size]
      to[axis] = halves[choice / halves.size.pow(n + axis) % halves.size]
    }

    check(Scene {
      from: point(from, divided_by: 2),
      to: point(to, divided_by: 2),
      cell_size: point([1; n]),
    })
  }
}

// Tries each of those rays in grids that it may start in, miss, graze or run along a side of.
pub fn each_small_scene_with_edges<n, E>(halves: [Int], check: fn(Scene<n>) fails E) fails E {
  for (low, high) in [(0, 1), (-2, -1), (-1, 3)] {
    each_small_scene<n>(halves, scene => {
      check(Scene { ..scene, edges: Block { low: [low; n], high: [high; n] } })
    })
  }
}

pub type Positive = Int where it > 0
pub type FewCells = Int where -4 <= it <= 4

// Some whole cells, and a part of another.
pub data Offset { cells: FewCells, part: Int, parts: Positive }

// One axis of a generated ray. It can be far out and have any denominators, but it's only a few
// cells long, since the model is slow.
pub data Near {
  cell: i32,
  from: Offset,
  to: Offset,
  cell_size: (Positive, Positive),
  origin: (Int, Positive)?,
}

fn Near.coordinate(self, offset: Offset, size: Fraction) -> Fraction {
  Fraction(Int(@cell) + offset.cells)
    .add(Fraction(offset.part % offset.parts, offset.parts))
    .mul(size)
}

pub fn near_scene<n>(axes: [Near; n]) -> Scene<n> {
  var scene = Scene { from: point([0; n]), to: point([0; n]), cell_size: point([1; n]) }
  for index, axis in axes {
    size = Fraction(axis.cell_size.0, axis.cell_size.1)
    scene.cell_size[index] = size
    if axis.origin is some((top, bottom)) { scene.origin[index] = Fraction(top, bottom) }
    scene.from[index] = axis.coordinate(axis.from, size).add(scene.origin[index])
    scene.to[index] = axis.coordinate(axis.to, size).add(scene.origin[index])
  }

  scene
}

pub type FewMore = Int where 0 <= it <= 6

// One axis of a generated ray, and of edges that are near it.
pub data NearEdges { ray: Near, low: FewCells, more_cells: FewMore }

pub fn near_scene_with_edges<n>(axes: [NearEdges; n]) -> Scene<n> {
  var rays = [axes[0].ray; n], edges = Block { low: [0; n], high: [0; n] }
  for index, axis in axes {
    rays[index] = axis.ray
    edges.low[index] = Int(axis.ray.cell) + axis.low - axis.more_cells / 2
    edges.high[index] = edges.low[index] + axis.more_cells
  }

  Scene { ..near_scene(rays), edges }
}

// A complete walk's shares fill the part of the ray that's inside the grid, with no gap.
pub fn expect_shares_fill_the_grid<n>(scene: Scene<n>, steps: [Step<n>]) {
  Shares { before, inside, after } = scene.ray().shares()
  if scene.edges is none {
    expect (before, inside, after) == (Fraction(0), Fraction(1), Fraction(0))
  }

  if inside == Fraction(0) {
    expect before == Fraction(1) and after == Fraction(0)
    expect steps.all(step => step.share() == Fraction(0))
    return
  }

  var total = before
  for step in steps {
    expect step.entry() == total
    total = total.add(step.share())
    expect step.exit() == total
  }

  expect total == before.add(inside) and total.add(after) == Fraction(1)
}
