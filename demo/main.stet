// Uses the package to test a line of sight, add up fog along a beam and pick a block.
import gridray { Block, Corners, Fraction, Ray }

// Each # is a wall, and each digit is the density of the fog there. The top row has y = 0.
const room = [
  "..........",
  "..#..2442.",
  ".#...2662.",
  "..........",
]

fn tile(cell: [Int; 2]) -> u8 {
  // Everything outside the room is wall.
  room.get(cell[1])?.get(cell[0]) else '#'
}

fn center(x: Int, y: Int) -> [Fraction; 2] { [Fraction(2 * x + 1, 2), Fraction(2 * y + 1, 2)] }

// The line passes between two walls that meet at a corner, so the policy decides.
fn look_through_the_crack() {
  sight = Ray(center(0, 0), center(3, 3))
  for corners in Corners.all {
    hit = sight.walk(corners, step => if tile(step.cell) == '#' { :stop } else { :go_on })
    match hit {
      some(step) => Console.print("{corners}: blocked by {step.cell}, {step.entry()} of the way")
      none => Console.print("{corners}: in sight")
    }
  }
}

fn shine_through_the_fog() {
  beam = Ray(center(4, 0), center(7, 2))
  for step in beam.steps(:diagonal) {
    Console.print("{step.share()} of the beam is in {step.cell}")
  }

  density = beam.weighted_sum(cell => tile(cell).to_digit(10) else 0)
  Console.print("the fog's mean density is {density}")
}

// The world is solid below y = 0, and the eye is a million cells above it.
fn pick_a_block() {
  eye = [Fraction(1, 2), Fraction(1_000_000), Fraction(1, 3)]
  gaze = Ray(eye, [Fraction(900_000), Fraction(-10), Fraction(-40)])
  var steps = 0
  hit = gaze.walk_skipping(:staircase, empty_chunk, step => {
    steps += 1
    if step.cell[1] < 0 { :stop } else { :go_on }
  })

  if hit is some(step) and step.face is some(face) {
    Console.print("picked the {face} face of {step.cell} in {steps} steps")
  }
}

fn empty_chunk(cell: [Int; 3]) -> Block<3>? {
  if cell[1] >= 0 { Block.around(cell, [4096; 3]) } else { none }
}

fn main() {
  look_through_the_crack()
  shine_through_the_fog()
  pick_a_block()
}
