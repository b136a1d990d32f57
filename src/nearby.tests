import random

// The corners are on a small grid, so that boxes often just touch, or have no width.
fn random_box(edit rng: random.Rng) -> Bounds {
  (left, bottom) = (F64(rng.below(12)), F64(rng.below(12)))
  Bounds { left, right: left + F64(rng.below(4)), bottom, top: bottom + F64(rng.below(4)) }
}

test "the tree finds just the boxes that share a point with the wanted one" (seed: u64, count: u8) {
  var rng = random.new(seed)
  boxes = List.filled_by(count, _ => random_box(edit rng))
  wanted = random_box(edit rng)
  expected = List.filled_by(count, at => at).filter(at => {
    max(boxes[at].left, wanted.left) <= min(boxes[at].right, wanted.right)
      and max(boxes[at].bottom, wanted.bottom) <= min(boxes[at].top, wanted.top)
  })

  expect Nearby(boxes).overlapping(wanted).sorted() == expected
}
