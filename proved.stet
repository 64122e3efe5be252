// This file is only here for its proofs, and the package's users can't import it. A generic
// function's claims are proved for the sizes and closures that it's called with.
import ./gridray { Block, Corners, Ray, Step }

pub fn flat_steps(ray: Ray<2>, corners: Corners) -> List<Step<2>> { ray.steps(corners) }
pub fn solid_steps(ray: Ray<3>, corners: Corners) -> List<Step<3>> { ray.steps(corners) }

pub fn flat_skipping(ray: Ray<2>, corners: Corners, blocks: [Block<2>]) -> List<Step<2>> {
  ray.steps_skipping(corners, cell => blocks.first_where(block => block.has(cell)))
}

pub fn solid_skipping(ray: Ray<3>, corners: Corners, blocks: [Block<3>]) -> List<Step<3>> {
  ray.steps_skipping(corners, cell => blocks.first_where(block => block.has(cell)))
}
