// Writes designs at random, each statement building on what came before, and works out by a model
// what they should give.
import random
import ../scale { Side }
import ../syntax { Mistake }
import ./helpers/workshop {
  check_design, check_glazed_design, check_kept_design, huge_side, instructions_for,
  kept_instructions_for,
}
import ./models/crossing_model { Unclear, Wish, are_apart, judge }
import ./models/paint_model { check_painted, reflected, repeated, whole_line }
import ./readers/apprentice { Drawn, Paper, Stroke, Vec, outline }
import ./readers/glazier { without_glazing }

// An expression, and what the model makes of it.
data Term { text: Text, shape: Drawn }
data Spot { text: Text, at: Vec }

// Some statements are written as comments that begin with one of these, for a test to switch on. A
// bad one ends with the message that it should stop the run with.
const unused = "#unused "
const bad = "#bad "

type Designer {
  rng: random.Rng,
  source: Text = "",
  scope: List<Term> = [],
  marked: List<Stroke> = [],
  procedures: List<Text> = [],
}

fn Designer.pick<T: Copy>(edit self, items: [T]) -> T {
  @rng.choice(items) else panic("there's always something to pick")
}

const cyrillic_er = "\u{420}"
const cyrillic_es = "\u{421}"

// What the apprentice sees on paper.
fn look_of(name: Str) -> Text { name.replace(cyrillic_er, "P").replace(cyrillic_es, "C") }

// Most names look like the labels that the program hands out, whatever they name.
fn Designer.name(edit self, shape: Drawn) -> Text {
  stem = @pick(["P", "L", "C", "o'rta", cyrillic_er, cyrillic_es])
  var number = 1 + @rng.below(4)
  while @scope.any(term => term.text == "{stem}{number}") { number += 1 }
  @scope.push(Term { text: "{stem}{number}", shape })
  "{stem}{number}"
}

fn Designer.spots(self) -> List<Spot> {
  @scope.filter_map(term => if term.shape is :point(at) {
    some(Spot { text: term.text, at })
  } else {
    none
  })
}

// Favors the newest points, so that constructions get deep.
fn Designer.spot(edit self) -> Spot {
  spots = @spots()
  if @rng.chance(0.4) { @pick(spots.last_items(2)) } else { @pick(spots) }
}

fn Designer.two_spots(edit self) -> (Spot, Spot) {
  first = @spot()
  (first, @pick(@spots().filter(other => are_apart(first.at, other.at))))
}

fn Designer.line(edit self) -> Term {
  (from, to) = @two_spots()
  direction = (to.at - from.at) / (to.at - from.at).length()
  Term { text: "line({from.text}, {to.text})", shape: :line(from.at, direction) }
}

fn Designer.circle(edit self) -> Term {
  (from, to) = @two_spots()
  radius = (to.at - from.at).length()
  if @rng.chance(0.5) {
    return Term { text: "circle({from.text}, {to.text})", shape: :circle(from.at, radius) }
  }

  center = @spot()
  Term { text: "circle({center.text}, {from.text}, {to.text})", shape: :circle(center.at, radius) }
}

fn Designer.curve(edit self) -> Term {
  named = @pick(@scope)
  if named.shape is not :point(_) { return named }
  if @rng.chance(0.5) { @line() } else { @circle() }
}

fn Designer.wish(edit self) -> (Text, Wish) {
  (a, b) = @two_spots()
  match @rng.below(6) {
    0 => ("", :only)
    1 => (", nearest({a.text})", :nearest(a.at))
    2 => (", farthest({a.text})", :farthest(a.at))
    3 => (", other_than({a.text})", :other_than(a.at))
    4 => (", left_of({a.text}, {b.text})", :left_of(a.at, b.at))
    else => (", right_of({a.text}, {b.text})", :right_of(a.at, b.at))
  }
}

fn Designer.assign(edit self, term: Term) {
  is_call = term.text.ends_with(")")
  start = if is_call and @rng.chance(0.2) { "{unused}" } else { "{@name(term.shape)} = " }
  @source += "{start}{term.text}\n"
}

fn Designer.cross(edit self) {
  (first, second) = (@curve(), @curve())
  (choice, wish) = @wish()
  text = "cross({first.text}, {second.text}{choice})"
  match judge(first.shape, second.shape, wish) {
    :refused(message) => @source += "{bad}{text} # {message}\n"
    :found(point) => {
      // Any later statement would be unclear, if this point were very near another.
      for other in @spots() { _ = are_apart(point, other.at) }
      @assign(Term { text, shape: :point(point) })
    }
  }
}

fn Designer.mark(edit self) {
  if @rng.chance(0.5) and @curve() is Term { text, shape: :line(origin, direction) } {
    @source += "mark {text}\n"
    return @marked.push(whole_line(origin, origin + direction))
  }

  (from, to) = @two_spots()
  next = @spot()
  goes_on = are_apart(to.at, next.at) and @rng.chance(0.3)
  @source += "mark {from.text}, {to.text}{if goes_on { ", {next.text}" } else { "" }}\n"
  @marked.push(Stroke { from: from.at, to: to.at })
  if goes_on { @marked.push(Stroke { from: to.at, to: next.at }) }
}

// Writes a block, whose names end with it, and returns what it marks.
fn Designer.block(edit self, heading: Str, max_copies: Int) -> List<Stroke> {
  (names, marks) = (@scope.size, @marked.size)
  @source += "{heading} \{\n"
  @write(6, max_copies)
  @source += "}\n"
  @scope.truncate(names)
  @marked.split_off(marks)
}

fn Designer.reflect(edit self, max_copies: Int) {
  Term { text, shape: :line(origin, direction) } = @curve() else return
  motif = @block("reflect across {text}", max_copies / 2)
  @marked.append(reflected(motif, origin, origin + direction))
}

// `turnN(O, P)` turns P around O by an Nth of a circle. Some go clockwise, and some don't.
const turns = `
  procedure halfway(O, P, Q) { return cross(bisector(P, Q), circle(O, P), nearest(P)) }
  procedure turn2(O, P) { return cross(line(O, P), circle(O, P), other_than(P)) }
  procedure turn3(O, P) { return turn6(O, turn6(O, P)) }
  procedure turn4(O, P) { return cross(bisector(P, turn2(O, P)), circle(O, P), left_of(O, P)) }
  procedure turn5(O, P) { return next_around(O, P, turn10(O, P)) }
  procedure turn6(O, P) { return cross(circle(O, P), circle(P, O), right_of(O, P)) }
  procedure turn8(O, P) { return halfway(O, P, turn4(O, P)) }
  procedure turn10(O, P) {
    H = midpoint(O, turn4(O, P))
    G = cross(circle(H, P), line(O, H), nearest(O))
    return cross(circle(O, P), circle(P, O, G), left_of(O, P))
  }
  procedure turn12(O, P) { return halfway(O, P, turn6(O, P)) }
  `

fn Designer.repeat(edit self, max_copies: Int) {
  count = @pick([2, 3, 4, 5, 6, 8, 10, 12].filter(copies => copies <= max_copies))
  (center, from) = @two_spots()
  to = "turn{count}({center.text}, {from.text})"
  motif = @block("repeat {count} around {center.text} from {from.text} to {to}", max_copies / count)
  @marked.append(repeated(motif, count, center.at))
}

// Defines a procedure of two points and a curve, and calls it. Its names may be the caller's too.
fn Designer.call(edit self, max_copies: Int) {
  (a, b) = @two_spots()
  curve = @curve()
  (outer_source, outer_scope) = (replace(edit @source, ""), replace(edit @scope, []))
  parameters = [Drawn.point(a.at), :point(b.at), curve.shape].map(shape => @name(shape))
  @write(8, max_copies)
  results = [@pick(@scope), @scope[@scope.size - 1]]
  procedure = "part{@procedures.size}"
  ending = "return {results.map(term => term.text).join(", ")}"
  @procedures.push("procedure {procedure}({parameters.join(", ")}) \{\n{@source}{ending}\n}\n")

  (@source, @scope) = (outer_source, outer_scope)
  names = results.map(term => @name(term.shape))
  @source += "{names.join(", ")} = {procedure}({a.text}, {b.text}, {curve.text})\n"
}

// Symmetries make at most `max_copies` of any mark. A statement that's unclear is left out.
fn Designer.write(edit self, statements: Int, max_copies: Int) {
  for _ in 0..statements {
    {
      match @rng.below(24) {
        0 => @call(max_copies)
        1 | 2 if max_copies > 1 => @reflect(max_copies)
        3 if max_copies > 1 => @repeat(max_copies)
        4..=6 => @assign(@curve())
        7..=11 => @mark()
        else => @cross()
      }
    } catch Unclear(_) {}
  }
}

fn Designer.new(seed: u64) -> Designer {
  var designer = Designer { rng: random.new(seed) }
  (tile, sides) = designer.pick([("square", 4), ("hexagon", 6)])
  corners = outline(sides).map(corner => designer.name(:point(corner)))
  designer.source = "tile {tile} {corners.join(", ")}\n"
  designer.write(40, max_copies: 16)
  designer.source += designer.procedures.join("") + turns
  designer
}

// A shape has the first name that the designer gave it, or else the next number that doesn't look
// like any name.
fn check_labels(paper: Paper, named: [Term]) {
  var taken = Set.of(named.map(term => look_of(term.text)))
  for label, drawn in paper.drawn {
    if named.first_where(term => term.shape.is_same(drawn)) is some(term) {
      expect label == term.text
      continue
    }

    letter = match drawn {
      :point(_) => "P"
      :line(_, _) => "L"
      :circle(_, _) => "C"
    }

    var number = 1
    while taken.has("{letter}{number}") { number += 1 }
    expect label == "{letter}{number}"
    taken.add(label)
  }
}

fn check_random_design(seed: u64, side: Side) {
  designer = Designer(seed)
  paper = check_design(designer.source, side)
  check_painted(paper, designer.marked)
  check_labels(paper, designer.scope)
}

test "a random design gives the model's pattern, under its own names" (seed: u64, side: Side) {
  check_random_design(seed, side)
}

test "two circles whose radii differ by 6e-8 of a side are both drawn" {
  check_random_design(12_884_902_042, 0.000001)
}

test "keeping the compass changes a random design's steps as the model does" (
  seed: u64,
  side: Side,
) {
  set_time_limit(120s)
  designer = Designer(seed)
  check_labels(check_kept_design(designer.source, side), designer.scope)
  expect kept_instructions_for(designer.source.replace(unused, ""), side)
    == kept_instructions_for(designer.source, side)
}

// With many circles and just one mark, it's common for a point to give only a radius.
test "keeping the compass leaves no unused step in a deep construction" (seed: u64) {
  var designer = Designer { rng: random.new(seed) }
  corners = outline(6).map(corner => designer.name(:point(corner)))
  designer.source = "tile hexagon {corners.join(", ")}\n"
  for _ in 0..60 {
    designer.cross() catch Unclear(_) {}
  }

  for spot in designer.spots()[6..] {
    far_corner = corners[if spot.at.y > 1 { 0 } else { 3 }]
    _ = check_kept_design("{designer.source}mark {spot.text}, {far_corner}", 1)
  }
}

test "a bad crossing stops a random design at its line" (seed: u64) {
  var designer = Designer(seed)
  lines = designer.source.lines().map(line => "{line}")
  bad_lines = List.filled_by(lines.size, at => at).filter(at => lines[at].starts_with(bad))
  for at in designer.rng.sample(bad_lines, 4) {
    var spoiled = copy lines
    spoiled[at] = lines[at].trim_prefix(bad)
    expect instructions_for(spoiled.join("\n"), 1) fails Mistake { trail, message }
      and trail.site.line == at + 1
      and lines[at].ends_with(" # {message}")
  }
}

test "unused constructions don't change the instructions" (seed: u64) {
  source = Designer(seed).source
  expect instructions_for(source.replace(unused, ""), 150) == instructions_for(source, 150)
}

// The crossings that nothing uses are in blocks and procedures too. Those that are on a painted
// segment are left out, one by one.
fn check_random_glazing(seed: u64) {
  source = Designer(seed).source
  glazed = source.replace("{unused}cross", "glaze green at cross") + "\nglaze black elsewhere"
  var lines = glazed.lines().map(line => "{line}")
  loop {
    made = check_glazed_design(lines.join("\n")) catch Mistake(mistake) {
      expect mistake.message.starts_with("ambiguous region")
      expect lines[mistake.trail.site.line - 1].starts_with("glaze green")
      lines[mistake.trail.site.line - 1] = ""
      continue
    }

    expect not made.instructions.contains("bare")
    expect without_glazing(made.instructions) == instructions_for(source, huge_side)
    return
  }
}

test "glazing a random design covers its tile, and changes no other step" (seed: u64) {
  set_time_limit(120s)
  check_random_glazing(seed)
}

test "a count of 2033 regions has no comma, as no other number does" {
  set_time_limit(120s)
  check_random_glazing(3)
}

// Two half turns bring a point back to where it was, with other rounding errors.
test "marking a segment again, by a longer way, doesn't change the instructions" (seed: u64) {
  var designer = Designer(seed)
  (from, to) = designer.two_spots() catch Unclear(_) { return }
  once = "{designer.source}\nmark {from.text}, {to.text}\n"
  ends = designer.pick([[from.text, to.text], [to.text, from.text]])
  again = [0, 1].map(at => "turn2({ends[1 - at]}, turn2({ends[1 - at]}, {ends[at]}))")
  expect instructions_for("{once}mark {again.join(", ")}", 150) == instructions_for(once, 150)
}
