import gridray { Fraction, Ray, Step }

// A point whose coordinates are these numbers divided by `denominator`.
pub fn point<n>(numerators: [Int; n], denominator: Int = 1) -> [Fraction; n] {
  var coordinates = [Fraction(0); n]
  for index in 0..n {
    coordinates[index] = Fraction(numerators[index], denominator)
  }

  coordinates
}

// A ray through cells of size 1.
pub fn ray<n>(from: [Int; n], to: [Int; n], denominator: Int = 1) -> Ray<n> {
  Ray(point(from, denominator), point(to, denominator))
}

// Gives each step as its cell, its face, its entry time and its share.
pub fn describe<n>(steps: [Step<n>]) -> List<Text> {
  steps.map(step => "{step.cell} {step.face?.name else "inside"} {step.entry()} +{step.share()}")
}
