import random
import ./model { Triangle }

// Some corners coincide, and one may be so far away that all the rest share a cell.
fn any_model(seed: u64, count: Int) -> Model {
  var rng = random.new(seed)
  var vertices = List.filled_by(1 + rng.below(60), _ => space.vector(rng.float(), rng.float(), 0.0))
  if rng.below(2) == 0 { vertices.push(space.vector(0.0, 0.0, 1e12)) }
  triangles = List.filled_by(count, line => {
    Triangle { corners: each_corner([0; 3], _ => u32(rng.below(vertices.size))), flat: none, line }
  })

  Model { vertices, flat_points: [], triangles }
}

test "each triangle is in one group, and inside the hulls of its nodes" (seed: u64, count: u8) {
  blade = any_model(seed, count)
  (tree, sources) = arrange(blade)
  expect sources.sorted() == List.filled_by(count, index => u32(index))
  expect tree.triangles == sources.map(index => blade.triangles[index].corners)

  var next = 0
  for (start, end) in tree.groups(30) {
    expect start == next and start < end <= start + 30
    next = end
  }

  expect next == count
  for index, node in tree.nodes {
    for triangle in node.start..node.end {
      expect tree.corners(triangle).all(corner => tree.hulls[index].distance(corner) == 0.0)
    }
  }
}
