// Finds which of many boxes overlap another, without trying them all.

pub data Bounds { left: F64, right: F64, bottom: F64, top: F64 }

pub fn Bounds.overlaps(self, other: Bounds) -> Bool {
  @left <= other.right and other.left <= @right and @bottom <= other.top and other.bottom <= @top
}

// A tree, in which each branch knows the bounds of all that's below it.
pub type Nearby { branches: List<Branch> }

data Branch { bounds: Bounds, content: Content }
type Content = item(Size) | group(Nearby)

const group_size = 8

pub fn Nearby.new(boxes: [Bounds]) -> Nearby {
  grouped(List.filled_by(boxes.size, at => Branch { bounds: boxes[at], content: :item(at) }))
}

fn grouped(take branches: List<Branch>) -> Nearby {
  if branches.size <= group_size { return Nearby { branches } }

  whole = bounds_of(branches)
  is_wide = whole.right - whole.left > whole.top - whole.bottom
  branches.sort_by(branch => {
    Bounds { left, right, bottom, top } = branch.bounds
    if is_wide { left + right } else { bottom + top }
  })

  upper = branches.split_off(branches.size / 2)
  Nearby { branches: [as_branch(branches), as_branch(upper)] }
}

fn as_branch(take branches: List<Branch>) -> Branch {
  bounds = bounds_of(branches)
  Branch { bounds, content: :group(grouped(branches)) }
}

fn bounds_of(branches: [Branch]) -> Bounds {
  var whole = branches[0].bounds
  for branch in branches {
    whole.left = min(whole.left, branch.bounds.left)
    whole.right = max(whole.right, branch.bounds.right)
    whole.bottom = min(whole.bottom, branch.bounds.bottom)
    whole.top = max(whole.top, branch.bounds.top)
  }

  whole
}

// Returns the positions of the boxes that overlap or touch this one, in no particular order.
pub fn Nearby.overlapping(self, wanted: Bounds) -> List<Size> {
  var found = List<Size>()
  @collect(wanted, edit found)
  found
}

fn Nearby.collect(self, wanted: Bounds, edit found: List<Size>) {
  for branch in @branches {
    if not branch.bounds.overlaps(wanted) { continue }
    match branch.content {
      :item(at) => found.push(at)
      :group(group) => group.collect(wanted, edit found)
    }
  }
}
