import ./real { TooClose, half_to_the }

// A length is `whole + gaps / 2^101 + specks / 2^231`. Two gaps are just enough to be a real
// difference, and two specks are just too much to be rounding error.
data Length { whole: Few, gaps: Few = 0, specks: Few = 0 }
type Few = Int where 0 <= it <= 2

const gap = half_to_the(101)
const speck = half_to_the(231)

fn Length.real(self) -> Real {
  Real(@whole).plus(gap.times(Real(@gaps))).plus(speck.times(Real(@specks)))
}

fn openings_for(lengths: [Length]) -> Openings {
  openings_of(List.filled_by(lengths.size, at => Radius { circle: at, length: lengths[at].real() }))
}

test "radii that differ by rounding error share an opening, and no others do" {
  openings = openings_for([
    Length { whole: 1, specks: 1 },
    Length { whole: 2 },
    Length { whole: 1 },
    Length { whole: 2, gaps: 2 },
  ])
  expect openings[0] == openings[2] and Set.of(openings.values()).size == 3
}

test "two radii are too close to tell, even if a third passes for both" {
  lengths = [Length { whole: 1 }, Length { whole: 1, specks: 1 }, Length { whole: 1, specks: 2 }]
  expect openings_for(lengths) fails TooClose {}
}

test "two radii are too close to tell, even if a third passes for one and not the other" {
  lengths = [Length { whole: 1 }, Length { whole: 1, specks: 1 }, Length { whole: 1, gaps: 2 }]
  expect openings_for(lengths) fails TooClose {}
}

type Lengths = List<Length> where it.size <= 5

test "the openings agree with comparing every pair" (lengths: Lengths) {
  same = lengths.map(a => lengths.map(b => a.real().equals(b.real()))) catch _ {
    expect openings_for(lengths) fails TooClose {}
    return
  }

  openings = openings_for(lengths)
  for a, row in same {
    for b, is_same in row { expect (openings[a] == openings[b]) == is_same }
  }
}
