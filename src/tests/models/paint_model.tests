// A model of what gets painted. It moves each mark by trigonometry, and then cuts it at each edge.
import ../readers/apprentice { Paper, Stroke, Vec }

pub fn whole_line(a: Vec, b: Vec) -> Stroke {
  Stroke { from: a - (b - a) * 1000, to: a + (b - a) * 1000 }
}

fn mirrored(point: Vec, a: Vec, b: Vec) -> Vec {
  normal = (b - a).left()
  point - normal * (2 * (point - a).dot(normal) / normal.dot(normal))
}

fn turned(point: Vec, center: Vec, angle: F64) -> Vec {
  center + (point - center) * angle.cos() + (point - center).left() * angle.sin()
}

pub fn reflected(motif: [Stroke], a: Vec, b: Vec) -> List<Stroke> {
  motif + motif.map(stroke => Stroke {
    from: mirrored(stroke.from, a, b),
    to: mirrored(stroke.to, a, b),
  })
}

pub fn repeated(motif: [Stroke], count: Int, center: Vec) -> List<Stroke> {
  motif.flat_map(stroke => List.filled_by(count, step => {
    angle = (360 * F64(step) / F64(count)).to_radians()
    Stroke { from: turned(stroke.from, center, angle), to: turned(stroke.to, center, angle) }
  }))
}

fn cut(stroke: Stroke, corners: [Vec]) -> Stroke? {
  var from = stroke.from, to = stroke.to
  for at, corner in corners {
    inward = (corners[(at + 1) % corners.size] - corner).left()
    (from_depth, to_depth) = ((from - corner).dot(inward), (to - corner).dot(inward))
    if from_depth < -1e-9 and to_depth < -1e-9 { return none }
    on_edge = from + (to - from) * (from_depth / (from_depth - to_depth))
    if from_depth < -1e-9 { from = on_edge }
    if to_depth < -1e-9 { to = on_edge }
  }

  if from.is_at(to) { none } else { Stroke { from, to } }
}

// Replaces strokes that overlap with one between the two ends that are farthest apart.
fn united(strokes: [Stroke]) -> List<Stroke> {
  var separate = List<Stroke>()
  for stroke in strokes {
    group = separate.filter(other => other.overlaps(stroke)) + [stroke]
    ends = group.map(member => member.from) + group.map(member => member.to)
    spans = ends.flat_map(from => ends.map(to => Stroke { from, to }))
    separate.retain(other => not other.overlaps(stroke))
    separate.push(
      spans.max_by(span => (span.to - span.from).length()) else panic("a group has ends")
    )
  }

  separate
}

pub fn painted_by(marked: [Stroke], corners: [Vec]) -> List<Stroke> {
  united(marked.filter_map(stroke => cut(stroke, corners)))
}

pub fn check_painted(paper: Paper, marked: [Stroke]) {
  expected = painted_by(marked, paper.outline())
  for stroke in expected { expect paper.painted.any(other => other.is_same(stroke)) }
  for stroke in paper.painted { expect expected.any(other => other.is_same(stroke)) }
}
