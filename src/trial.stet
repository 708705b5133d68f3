// Tests a mesh at one precision.
import ./fault_map { FaultMap, cover_count, shows }
import ./geometry { Triangle, Turn, cross }
import ./outline { Outline, is_visible }
import ./precision { Bits, snap_triangle }

// The mesh as a display with some precision would draw it.
pub data Rendering { bits: Bits, winding: Turn, triangles: List<Triangle>, map: FaultMap }

// How many samples are cracked and doubled, and how many triangles have flipped and collapsed.
pub data Trial { bits: Bits, cracked: Int, doubled: Int, flipped: Int, collapsed: Int }

// The way that most of the triangles turn, and clockwise on a tie.
pub fn winding_of(mesh: [Triangle]) -> Turn {
  spec lead = mesh.count(each => cross(each.a, each.b, each.c) > 0)
    - mesh.count(each => cross(each.a, each.b, each.c) < 0)
  claim result == if lead >= 0 { Turn.clockwise } else { Turn.counterclockwise }

  // If the triangles all wind one way, none of them counts as flipped as given.
  claim every turn: Turn {
    if every each in mesh { each.turn() == turn or each.turn() == :flat } {
      every each in mesh { not is_flipped(each, result) }
    }
  }

  clockwise = mesh.count(triangle => triangle.turn() == :clockwise)
  counterclockwise = mesh.count(triangle => triangle.turn() == :counterclockwise)
  if counterclockwise > clockwise { :counterclockwise } else { :clockwise }
}

pub fn is_flipped(triangle: Triangle, winding: Turn) -> Bool {
  claim if winding == :clockwise { result == (cross(triangle.a, triangle.b, triangle.c) < 0) }
  claim if winding == :counterclockwise {
    result == (cross(triangle.a, triangle.b, triangle.c) > 0)
  }

  triangle.turn() != :flat and triangle.turn() != winding
}

// Every precision is rounded from the given mesh, since rounding twice can give another answer.
pub fn render(outline: Outline, mesh: [Triangle], bits: Bits) -> Rendering {
  claim result.bits == bits and result.winding == winding_of(mesh)
  claim result.triangles == rounded(mesh, bits)
  claim result.map.display == outline.display
  claim shows(result.map.rows, outline, result.triangles)

  triangles = mesh.map(triangle => snap_triangle(triangle, bits))
  map = fault_map.draw(outline, triangles)
  Rendering { bits, winding: winding_of(mesh), triangles, map }
}

pub fn Trial.passes(self) -> Bool { @cracked == 0 and @doubled == 0 and @flipped == 0 }

pub spec fn rounded(mesh: [Triangle], bits: Bits) -> [Triangle] {
  mesh.map(triangle => snap_triangle(triangle, bits))
}

pub spec fn covers_once(outline: Outline, triangles: [Triangle]) -> Bool {
  every row in 0..outline.display.height {
    every column in 0..outline.display.width {
      if is_visible(outline, column, row) { cover_count(triangles, column, row) == 1 }
    }
  }
}

// The spec's rule: every visible sample is covered once, and no triangle flips.
pub spec fn is_clean(outline: Outline, mesh: [Triangle], bits: Bits) -> Bool {
  covers_once(outline, rounded(mesh, bits)) and every triangle in rounded(mesh, bits) {
    triangle.turn() == :flat or triangle.turn() == winding_of(mesh)
  }
}

pub fn run(outline: Outline, mesh: [Triangle], bits: Bits) -> Trial {
  claim result.bits == bits
  claim result.passes() == is_clean(outline, mesh, bits)

  Rendering { winding, triangles, map, .. } = render(outline, mesh, bits)
  Trial {
    bits,
    cracked: map.count(:cracked),
    doubled: map.count(:doubled),
    flipped: triangles.count(triangle => is_flipped(triangle, winding)),
    collapsed: triangles.count(triangle => triangle.turn() == :flat),
  }
}

pub proof fn order_is_ignored(
  outline: Outline,
  mesh: [Triangle],
  shuffled: [Triangle],
  bits: Bits,
) {
  require is_permutation(mesh, shuffled)

  claim is_clean(outline, mesh, bits) == is_clean(outline, shuffled, bits)
}
