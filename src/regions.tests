import ./real { tenth_to_the }

// A path is written as its points, each of which is two digits: eighths to the right, and up.
fn eighths(digits: Str) -> Point {
  Point { x: Real.ratio(Int(digits[0] - '0'), 8), y: Real.ratio(Int(digits[1] - '0'), 8) }
}

fn on_square(paths: [Str]) -> Regions {
  Regions(:square, paths.flat_map(path => {
    points = path.words().map(word => eighths(word))
    List.filled_by(points.size - 1, at => Stroke(points[at], points[at + 1]))
  }))
}

fn digits(outline: Outline) -> Text {
  outline.corners
    .map(corner => corner.times(Real(8)))
    .map(corner => "{corner.x.rounded()}{corner.y.rounded()}")
    .join(" ")
}

fn listed(paths: [Str]) -> List<Text> {
  on_square(paths).all.map(region => {
    digits(region.outline) + region.islands.map(island => "; {digits(island)}").join("")
  })
}

test "regions are listed by first corner and then by second" {
  expect listed([]) == ["00 80 88 08"]
  expect listed(["00 88", "80 08"]) == ["00 80 44", "00 44 08", "80 88 44", "44 88 08"]
}

test "an outline leaves out loose ends, and points where it goes straight on" {
  expect listed(["40 44 66", "04 24", "20 60", "11 31", "20 22"]) == ["00 80 88 08"]
  expect listed(["40 44 48", "44 84"]) == ["00 40 48 08", "40 80 84 44", "44 84 88 48"]
}

test "an island is an island whether it's adrift, joined by a stretch, or touching" {
  expect listed(["22 62 44 22"]) == ["00 80 88 08; 22 62 44", "22 62 44"]
  expect listed(["00 22 62 44 22"]) == ["00 80 88 08; 22 62 44", "22 62 44"]
  expect listed(["00 62 44 00"]) == ["00 80 88 08; 00 62 44", "00 62 44"]
}

test "an island that touches the outline twice divides the region" {
  expect listed(["40 64 48 24 40"]) == ["00 40 24 48 08", "40 80 88 48 64", "40 64 48 24"]
}

test "islands that share a point are two, and those that share a stretch are one" {
  expect listed(["22 66 26 62 22"])[0] == "00 80 88 08; 22 62 44; 44 66 26"
  expect listed(["22 62 66 26 22 66"])[0] == "00 80 88 08; 22 62 66 26"
}

const nested: List<Str> = ["11 71 77 17 11", "22 62 66 26 22", "33 53 44 33"]

test "an island belongs only to the region that's just around it" {
  expect listed(nested)
    == ["00 80 88 08; 11 71 77 17", "11 71 77 17; 22 62 66 26", "22 62 66 26; 33 53 44", "33 53 44"]
  expect on_square(nested).all.map(region => "{region.area().times(Real(64)).rounded()}")
    == ["28", "20", "15", "1"]
}

test "a point is off the tile, on a segment, or in one region" {
  regions = on_square(nested + ["20 40", "08 07", "45 55"])
  for (places, expected) in [
    ("90 99 49", Place.off_tile),
    ("11 41 74 44 20 30 40 08 45 55", :on_segment),
    ("00 10 50 81 84 88 04", :in_region(0)),
    ("54 34 35", :in_region(2)),
  ] {
    for place in places.words() { expect regions.place_of(eighths(place)) == expected }
  }
}

test "a region that an F64 can't see is still a region" {
  hair = tenth_to_the(28)
  middle = eighths("44")
  corners = [Point(0, 0), Point(3, 0), Point(0, 3)].map(offset => middle.plus(offset.times(hair)))
  regions = Regions(:square, List.filled_by(3, at => Stroke(corners[at], corners[(at + 1) % 3])))
  expect regions.all.map(region => region.islands.size) == [1, 0]
  expect [Point(1, 1), Point(2, 1), Point(2, 2)].map(
    offset => regions.place_of(middle.plus(offset.times(hair)))
  ) == [:in_region(1), :on_segment, :in_region(0)]
}

test "a point that's too close to a segment to tell isn't placed" {
  gap = tenth_to_the(40)
  expect on_square(["00 88"]).place_of(eighths("44").plus(Point(0, 1).times(gap))) fails TooClose {}
}
