// Finds which circles can be drawn with one opening of the compass.
import ./real { Real, clear_gap, noise }
import ./step { Id }

pub data Radius { circle: Id, length: Real }

// Gives each circle a number, which it shares with just the circles of the same radius.
pub type Openings = Map<Id, Size>

spec fn difference(a: Radius, b: Radius) -> Int { (a.length.units() - b.length.units()).abs() }

// The circles share an opening and differ only by rounding, or else they clearly differ.
spec fn is_told_right(a: Radius, b: Radius, openings: Openings) -> Bool {
  openings.get(a.circle) is some(first)
    and openings.get(b.circle) is some(second)
    and if first == second { difference(a, b) < noise() } else { difference(a, b) >= clear_gap() }
}

pub fn openings_of(radii: [Radius]) -> Openings {
  proved require every a in radii {
    every b in radii {
      if a.circle == b.circle { a == b }
    }
  }

  claim fails == any a in radii {
    any b in radii { noise() <= difference(a, b) < clear_gap() }
  }

  claim if succeeds {
    every a in radii {
      every b in radii { is_told_right(a, b, result) }
    }
  }

  var rising = copy radii
  rising.sort_with((a, b) => a.length.sorts_before(b.length))
  prove every j in 0..rising.size {
    every i in 0..j { rising[i].length.units() <= rising[j].length.units() }
  }

  var openings: Openings = Map(), shortest: Size = 0
  for at, radius in rising {
    invariant shortest < at or (shortest == 0 and at == 0)
    invariant every i in 0..at {
      openings.get(rising[i].circle) is some(opening)
        and if i < shortest {
          opening < shortest
            and rising[i].length.units() + clear_gap() <= rising[shortest].length.units()
        } else {
          opening == shortest
            and rising[i].length.units() < rising[shortest].length.units() + noise()
        }
    }

    invariant every a in rising[..at] {
      every b in rising[..at] { is_told_right(a, b, openings) }
    }

    // Both ends of a group are compared, or differences that each pass for rounding could add up.
    if radius.length.exceeds(rising[shortest].length)
        and radius.length.exceeds(rising[at - 1].length) {
      shortest = at
    }

    openings[radius.circle] = shortest
  }

  openings
}
