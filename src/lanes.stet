// Stacks labels in rows, so that none covers another.
import ./svg

// The stretch of the page that a label takes up.
pub data Extent { left: F64, right: F64 }

const gap = 10.0

// An extent of this width that's as near to being centered on `x` as the margins allow.
pub fn around(x: F64, width: F64) -> Extent {
  left = max(svg.left, min(x - width / 2.0, svg.right - width))
  Extent { left, right: left + width }
}

pub fn Extent.middle(self) -> F64 { (@left + @right) / 2.0 }

// Gives each extent, in turn, the first lane that has room for it.
pub fn assign(extents: [Extent]) -> List<Size> {
  var lanes = List<Size>()
  for extent in extents {
    var taken = Set<Size>()
    for at, lane in lanes {
      other = extents[at]
      if extent.left < other.right + gap and other.left < extent.right + gap { taken.add(lane) }
    }

    var free: Size = 0
    while taken.has(free) { free += 1 }
    lanes.push(free)
  }

  lanes
}

pub fn count(lanes: [Size]) -> Int {
  if lanes.max() is some(highest) { highest + 1 } else { 0 }
}

test "a label moves up only if it has to" {
  expect assign([200.0, 250.0, 600.0, 225.0].map(x => around(x, 100.0))) == [0, 1, 0, 2]
}

test "labels stay on the page, and those in one lane never touch" (centers: List<u8>) {
  extents = centers.map(center => around(F64(center) * 5.0, 150.0))
  lanes = assign(extents)
  for a, first in extents {
    expect svg.left <= first.left and first.right <= svg.right
    for b, second in extents[..a] {
      expect lanes[a] != lanes[b] or first.right < second.left or second.right < first.left
    }
  }
}
