// The model's triangles in a tree of hulls, so that those in one place are found without the rest.
import parallel
import ./hull { Hull }
import ./model { Model }
import ./space { Bounds, Vector }
import ./triple { each_corner }

const leaf_size = 24

// The triangles start..end. A node's children come right after it, and `after` is the next node
// that isn't inside it.
data Node { start: u32, end: u32, after: u32 }

pub type Tree {
  pub readonly vertices: List<Vector>,
  pub readonly triangles: List<[u32; 3]>,  // Neighbors in space are mostly neighbors here.
  nodes: List<Node>,
  hulls: List<Hull>,  // One around each node's triangles.
}

// Also returns each of the tree's triangles' index in the model.
pub fn arrange(blade: Model) -> (Tree, List<u32>) {
  var entries =
    List.filled_by(blade.triangles.size, index => Entry { cell: 0, triangle: u32(index) })
  var nodes = List<Node>()
  if not entries.is_empty() { add_nodes(edit nodes, edit entries, 0, blade) }

  triangles = parallel.map(entries, entry => blade.triangles[entry.triangle].corners)
  hulls = hulls_of(nodes, blade.vertices, triangles)
  (Tree { vertices: blade.vertices, triangles, nodes, hulls }, entries.map(entry => entry.triangle))
}

// A cell's number has the bits of its x, y and z in turn, so each leading bit halves the space.
data Entry { cell: u32, triangle: u32 }

fn add_nodes(edit nodes: List<Node>, edit entries: [Entry], start: Size, blade: Model) {
  own = nodes.size
  nodes.push(Node { start: u32(start), end: u32(start + entries.size), after: 0 })
  if entries.size > leaf_size {
    // Triangles that share a cell get a finer grid of their own.
    if entries[0].cell == entries[entries.size - 1].cell { sort_into_cells(edit entries, blade) }

    differences = entries[0].cell ^ entries[entries.size - 1].cell
    middle = if differences == 0 {
      entries.size / 2
    } else {
      entries.partition_point(entry => (entry.cell >> (differences.bit_width() - 1)) & 1 == 0)
    }

    add_nodes(edit nodes, edit entries[..middle], start, blade)
    add_nodes(edit nodes, edit entries[middle..], start + middle, blade)
  }

  nodes[own].after = u32(nodes.size)
}

// Each triangle goes by its first corner.
fn sort_into_cells(edit entries: [Entry], blade: Model) {
  bounds = parallel.reduce(
    entries,
    Bounds.empty(),
    (so_far, entry) => so_far.with_point(first_corner(blade, entry)),
    Bounds.joined,
  )

  size = bounds.high - bounds.low
  longest = max(size.x, max(size.y, size.z))
  if longest == 0.0 { return }
  entries.parallel_each((_, edit entry) => {
    place = (first_corner(blade, entry) - bounds.low) / longest
    entry.cell = spread(place.x) << 2 | spread(place.y) << 1 | spread(place.z)
  })

  parallel.sort_by_int(edit entries, entry => Int(entry.cell))
}

inline fn first_corner(blade: Model, entry: Entry) -> Vector {
  blade.vertices[blade.triangles[entry.triangle].corners[0]]
}

// Takes a share from 0 to 1, and returns its first ten bits, each followed by two zeros.
inline fn spread(share: F64) -> u32 {
  var bits = u32((share * 1024.0).to_int_clamped(0, 1023))
  bits = (bits | bits <<% 16) & 0x0300_00ff
  bits = (bits | bits <<% 8) & 0x0300_f00f
  bits = (bits | bits <<% 4) & 0x030c_30c3
  (bits | bits <<% 2) & 0x0924_9249
}

// Each is turned to fit its longest triangle.
fn hulls_of(nodes: [Node], vertices: [Vector], triangles: [[u32; 3]]) -> List<Hull> {
  parallel.map(nodes, node => {
    own = triangles[node.start..node.end]
    longest = own.max_by(corners => {
      space.longest_edge(each_corner(corners, vertex => vertices[vertex])).length_squared()
    }) else panic("a node has a triangle")

    Hull(each_corner(longest, vertex => vertices[vertex]), vertices, own)
  })
}

pub inline fn Tree.corners(self, triangle: Int) -> [Vector; 3] {
  each_corner(@triangles[triangle], vertex => @vertices[vertex])
}

// Looks at the triangles of each leaf whose hull, and every hull above it, passes the test. Returns
// the first that's wanted, and looks no further.
pub inline fn Tree.first_within(
  self,
  may_touch: fn(Hull) -> Bool,
  is_wanted: fn([Vector; 3]) -> Bool,
) -> [Vector; 3]? {
  var index = 0
  while @nodes.get(index) is some(node) {
    is_touched = may_touch(@hulls[index])
    if is_touched and node.after == index + 1 {
      for triangle in node.start..node.end {
        if is_wanted(@corners(triangle)) { return @corners(triangle) }
      }
    }

    index = if is_touched { index + 1 } else { node.after }
  }

  none
}

// Calls `visit` with every one of those triangles.
pub inline fn Tree.each_within(self, may_touch: fn(Hull) -> Bool, visit: fn([Vector; 3])) {
  _ = @first_within(may_touch, triangle => {
    visit(triangle)
    false
  })
}

// Divides the triangles into compact groups of at most this many, or a leaf's. Returns the start
// and the end of each.
pub fn Tree.groups(self, max_size: Size) -> List<(Int, Int)> {
  var groups = List<(Int, Int)>(), index = 0
  while @nodes.get(index) is some(node) {
    is_group = node.end - node.start <= max(max_size, leaf_size)
    if is_group { groups.push((node.start, node.end)) }
    index = if is_group { node.after } else { index + 1 }
  }

  groups
}
