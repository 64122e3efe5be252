// Times the package on random rays through a three-dimensional grid.
import gridray { Block, Corners, Fraction, Ray }
import random

type Point = [Fraction; 3]

// Returns pairs of endpoints up to `reach` cells out, in 65,536ths of a cell or else as raw floats.
fn endpoints(count: Size, reach: Int, as_floats: Bool = false) -> List<(Point, Point)> {
  var rng = random.new(7)
  List.filled_by(count, _ => (point(edit rng, reach, as_floats), point(edit rng, reach, as_floats)))
}

fn point(edit rng: random.Rng, reach: Int, as_floats: Bool) -> Point {
  var coordinates = [Fraction(0); 3]
  for edit coordinate in coordinates {
    coordinate = if as_floats {
      Fraction.from_float(rng.float() * F64(reach)) else panic("it's finite")
    } else {
      Fraction(rng.below(reach << 16), 1 << 16)
    }
  }

  coordinates
}

// Returns rays that go through a cube of 128 cells a side, from a million cells away.
fn scans(count: Size) -> List<(Point, Point)> {
  source = [Fraction(-1_000_000), Fraction(64), Fraction(64)]
  endpoints(count, 128).map(((target, _)) => (source, [Fraction(1000), target[1], target[2]]))
}

// `work` returns how many units it did on one ray.
fn time(name: Str, unit: Str, pairs: [(Point, Point)], work: fn(Ray<3>) -> Int) {
  start = Clock.monotonic()
  var units = 0
  for (from, to) in pairs { units += work(Ray(from, to)) }
  nanoseconds = (Clock.monotonic() - start).float_seconds() * 1e9 / F64(units)
  Console.print("{name.pad_end(28)} {nanoseconds.to_fixed(1).pad_start(8)} ns a {unit}")
}

fn count_steps(ray: Ray<3>, corners: Corners) -> Int {
  var steps = 0
  _ = ray.walk(corners, step => {
    steps += 1
    if step.cell[1] < -1 { :stop } else { :go_on }
  })

  steps
}

fn count_chunks(ray: Ray<3>) -> Int {
  var chunks = 0
  _ = ray.walk_skipping(
    :diagonal,
    cell => Block.around(cell, [16; 3]),
    _ => {
      chunks += 1
      :go_on
    },
  )

  chunks
}

fn count_listed_chunks(ray: Ray<3>) -> Int {
  ray.steps_skipping(:diagonal, cell => Block.around(cell, [16; 3])).size
}

fn count_joined_chunks(ray: Ray<3>) -> Int {
  var chunks = 0
  _ = ray.walk_skipping(
    :diagonal,
    cell => {
      chunks += 1
      Block.around(cell, [16; 3])
    },
    _ => :go_on,
    join_runs: true,
  )

  chunks
}

fn count_shares(ray: Ray<3>) -> Int {
  var steps = 0, total = 0.0
  _ = ray.walk(:diagonal, step => {
    steps += 1
    total += step.share().to_float()
    if total > 2.0 { :stop } else { :go_on }
  })

  steps
}

fn count_weights(ray: Ray<3>) -> Int {
  var steps = 0
  total = ray.weighted_sum(cell => {
    steps += 1
    cell[0] & 7
  })

  if total.is_less(Fraction(0)) { panic("no weight is negative") }
  steps
}

fn count_weights_in_cube(ray: Ray<3>) -> Int {
  count_weights(ray.with_edges([0; 3], [127; 3]) catch _ { panic("the edges are in order") })
}

fn main() {
  long = endpoints(10_000, 1000)
  for corners in Corners.all {
    time(corners.name, "step", long, ray => count_steps(ray, corners))
  }

  time(
    "raw floats",
    "step",
    endpoints(1000, 1000, as_floats: true),
    ray => count_steps(ray, :diagonal),
  )
  time("empty chunks", "chunk", long, count_chunks)
  time("empty chunks, joined", "chunk", long, count_joined_chunks)
  time("a list of steps", "step", long[..2000], ray => ray.steps(:diagonal).size)
  time("a list of empty chunks", "chunk", long, count_listed_chunks)
  time("weighted_sum", "step", long, count_weights)
  time("reading each share", "step", long[..1000], count_shares)
  time("a few cells long", "ray", endpoints(200_000, 8), ray => min(count_steps(ray, :diagonal), 1))
  time("a cube of 128, from far", "step", scans(10_000), count_weights_in_cube)
}
