// Finds which circles can be drawn with one opening of the compass.
import ./real { Real }
import ./step { Id }

pub data Radius { circle: Id, length: Real }

// Gives each circle a number, which it shares with just the circles of the same radius.
pub type Openings = Map<Id, Size>

pub fn openings_of(radii: [Radius]) -> Openings {
  var rising = copy radii
  rising.sort_with((a, b) => a.length.sorts_before(b.length))

  var openings: Openings = Map(), shortest: Size = 0
  for at, radius in rising {
    // Both ends of a group are compared, or differences that each pass for rounding could add up.
    if radius.length.exceeds(rising[shortest].length)
        and radius.length.exceeds(rising[at - 1].length) {
      shortest = at
    }

    openings[radius.circle] = shortest
  }

  openings
}
