// The shapes that one symmetry may build its copies from. The rest of the figure is out of its
// reach, since reusing a dead end would put all of that construction into the instructions.
import ./atlas { Shape }
import ./figure { Figure }
import ./step { Id }

pub type Stock { ids: Set<Id> = Set(), first_by_original: Map<Id, Id> = Map() }

// Starts with the tile's corners, and the shapes that the symmetry was given.
pub fn Stock.new(figure: Figure, given: [Id]) -> Stock {
  var stock = Stock {}
  for id in figure.corners + given { stock.add(figure, id) }
  stock
}

// Adds a shape, and all that it was constructed from.
pub fn Stock.add(edit self, figure: Figure, id: Id) {
  var pending: List<Id> = [id]
  while pending.pop() is some(next) {
    if @ids.has(next) { continue }
    @ids.add(next)
    edit first = @first_by_original.get_or_insert(figure.atlas.originals[next], next)
    first = min(first, next)
    pending.append(figure.steps[next].action.inputs())
  }
}

// Returns the first shape in stock that coincides with this one.
pub fn Stock.find(self, figure: Figure, shape: Shape) -> Id? {
  @first_by_original.get(try figure.atlas.find(shape))
}
