// Both of a walk's functions can read and fill one cache, if it's behind a port.
import gridray { Block, Corners, Ray }
import ./helpers { describe, ray }

port World {
  load_walls(cell: [Int; 2]) -> List<[Int; 2]>
}

// `loaded` has the lowest cell of each chunk, in the order that they were loaded.
type Cache { walls: List<[Int; 2]>, loaded: List<[Int; 2]> = [] }

Cache is World {
  fn load_walls(edit self, cell: [Int; 2]) -> List<[Int; 2]> {
    @loaded.push_unique(chunk_of(cell).low)
    @walls.filter(wall => chunk_of(cell).has(wall))
  }
}

fn chunk_of(cell: [Int; 2]) -> Block<2> { Block.around(cell, [16, 16]) }

fn first_wall(beam: Ray<2>, corners: Corners, join_runs: Bool, edit cache: Cache) -> Text {
  hit = with World = edit cache {
    beam.walk_skipping(
      corners,
      cell => if World.load_walls(cell).is_empty() { chunk_of(cell) } else { none },
      step => if World.load_walls(step.cell).has(step.cell) { :stop } else { :go_on },
      join_runs,
    )
  }

  describe([hit else panic("it hits a wall")])[0]
}

test "a walk loads the chunks up to the first wall, and no others" {
  var cache = Cache { walls: [[40, 0]] }
  beam = ray([1, 1], [200, 1], divided_by: 2)
  expect first_wall(beam, each(Corners.all), each(false, true), edit cache)
    == "[40, 0] low_x 79/199 +2/199"
  expect cache.loaded == [[0, 0], [16, 0], [32, 0]]
}

test "a chunk that's only grazed is loaded too" {
  var cache = Cache { walls: [[16, 15]] }
  expect first_wall(ray([0, 0], [32, 32]), :staircase, each(false, true), edit cache)
    == "[16, 15] low_x 1/2 +0"
  expect cache.loaded == [[0, 0], [16, 0]]
}
