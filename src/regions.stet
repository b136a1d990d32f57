// The regions that the painted segments divide the tile into.
import ./circuit { Circuit, circuits, loops }
import ./geometry { Point }
import ./net { Net, Sight }
import ./outline { Outline }
import ./real { Real, TooClose }
import ./stroke { Pin, Stroke }
import ./tile { Tile }

pub data Region { outline: Outline, islands: List<Outline> }

// The area inside the outline and outside the islands, in a Real's units.
pub spec fn Region.units(self) -> Int {
  @outline.area.units() - @islands.sum(island => island.area.units())
}

pub fn Region.area(self) -> Real {
  claim result.units() == @units()

  var area = @outline.area
  for island in @islands { area = area.minus(island.area) }
  area
}

pub type Regions {
  pub readonly all: List<Region> = [],  // They're in their outlines' order, and so are islands.
  net: Net,
  // For each edge that's part of a region's outline, that region. It's to the left of the edge.
  outlined: List<Size?>,
}

// The painted strokes have to be on the tile, and mustn't share a stretch with each other.
pub fn Regions.new(tile: Tile, painted: [Stroke]) -> Regions {
  corners = tile.corners().map(corner => corner.point)
  net = Net(corners, painted)

  // A circuit either goes around a region and the islands that are joined to its outline, or only
  // around islands. Those are adrift in a region that's still to be found.
  var found = List<(Region, Circuit)>(), adrift = List<(Pin, List<Outline>)>()
  for circuit in circuits(net.successors()) {
    var outer: (Outline, Circuit)? = none, islands = List<Outline>()
    for edges in loops(circuit, net.edges) {
      (outline, is_counterclockwise) = Outline.through(turning_points(net, edges))
      if is_counterclockwise { outer = (outline, edges) } else { islands.push(outline) }
    }

    match take outer {
      some((outline, edges)) => found.push((Region { outline, islands }, edges))
      none if islands.is_empty() => {}
      none => adrift.push((net.knots[net.edges[circuit[0]].from], islands))
    }
  }

  found.sort_with((a, b) => a.0.outline.comes_before(b.0.outline))
  var regions = Regions { outlined: List.filled(net.edges.size, none), net }
  for (region, edges) in take found {
    for edge in edges { regions.outlined[edge] = regions.all.size }
    regions.all.push(region)
  }

  for (pin, islands) in take adrift {
    // Only the circuit around the outside of the tile is in no region.
    around = regions.innermost_around(regions.net.sight_from(pin)) else continue
    regions.all[around].islands.append(islands)
  }

  for edit region in regions.all { region.islands.sort_with((a, b) => a.comes_before(b)) }

  // Rounding errors could make decisions that contradict each other, and leave a gap or an overlap.
  if not total_area(regions.all).equals(Outline.through(corners).0.area) { fail TooClose {} }
  regions
}

fn turning_points(net: Net, edges: Circuit) -> List<Point> {
  var points = List<Point>()
  for at, edge in edges {
    if net.are_parallel(edge, edges[(at + 1) % edges.size]) { continue }
    points.push(net.knots[net.edges[edge].to].point)
  }

  points
}

fn total_area(regions: [Region]) -> Real {
  var total = Real(0)
  for region in regions { total = total.plus(region.area()) }
  total
}

// Returns the region with the smallest outline that goes around a point, and not through it.
fn Regions.innermost_around(self, sight: Sight) -> Size? {
  // A ray leaves each of those outlines once more than it enters.
  var around = Set<Size>()
  for region in sight.crossed.filter_map(edge => @outlined[edge]) {
    if around.has(region) { _ = around.swap_remove(region) } else { around.add(region) }
  }

  for region in sight.under.filter_map(edge => @outlined[edge]) { _ = around.swap_remove(region) }

  var innermost = try around.keys().first()
  for region in around {
    if @all[region].outline.area.sorts_before(@all[innermost].outline.area) { innermost = region }
  }

  innermost
}

pub type Place = off_tile | on_segment | in_region(Size)

pub fn Regions.place_of(self, point: Point) -> Place {
  if not @net.is_on_tile(point) { return :off_tile }
  sight = @net.sight_from(Pin(point))
  if sight.under.any(edge => @net.is_painted(edge)) { return :on_segment }

  // Where the tile's edge isn't painted, it's part of the one region that it outlines.
  region = sight.under.filter_map(edge => @outlined[edge]).first() else @innermost_around(sight)
  :in_region(region else fail TooClose {})
}
