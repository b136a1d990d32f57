// Decides which glaze each region gets, or refuses to.
import ./glaze { Dab, Glaze }
import ./real { Real }
import ./regions { Place, Region, Regions }
import ./syntax { Mistake }

// A region without a glaze stays bare.
pub data Field { region: Region, glaze: Glaze? }

spec fn is_at(dab: Dab, place: Place, regions: Regions) -> Bool {
  regions.place_of(dab.point) returns found and found == place
}

// The dab can be placed, isn't on a segment, and has no rival in its region.
spec fn is_clear(dab: Dab, dabs: [Dab], regions: Regions) -> Bool {
  regions.place_of(dab.point) returns place and match place {
    :off_tile => true
    :on_segment => false
    :in_region(_) => every other in dabs {
      other.glaze == dab.glaze or not is_at(other, place, regions)
    }
  }
}

pub fn fields_of(regions: Regions, dabs: [Dab], elsewhere: Glaze?) -> List<Field> {
  claim succeeds == every dab in dabs { is_clear(dab, dabs, regions) }
  claim if succeeds { result.size == regions.all.size }

  // Each region is listed once. It has the glaze of every dab in it, or if there's none,
  // `elsewhere`.
  claim if succeeds {
    every at, field in result {
      field.region == regions.all[at]
        and (every dab in dabs {
          if is_at(dab, :in_region(at), regions) { field.glaze == dab.glaze }
        })
        and (field.glaze == elsewhere or any dab in dabs { is_at(dab, :in_region(at), regions) })
    }
  }

  var firsts = List<Size?>.filled(regions.all.size, none)
  for at, dab in dabs {
    invariant every region, first in firsts {
      if first is some(seen) { seen < at and is_at(dabs[seen], :in_region(region), regions) }
    }

    invariant every seen in dabs[..at] {
      regions.place_of(seen.point) returns place and match place {
        :off_tile => true
        :on_segment => false
        :in_region(region) =>
          firsts.get(region) is some(some(first)) and dabs[first].glaze == seen.glaze
      }
    }

    match regions.place_of(dab.point) {
      :off_tile => {}
      :on_segment => fail dab.mistake("ambiguous region: the point is on a painted segment")
      :in_region(region) => match firsts[region] {
        none => firsts[region] = at
        some(first) => if dabs[first].glaze != dab.glaze { fail clash(dabs[first], dab) }
      }
    }
  }

  List.filled_by(firsts.size, at => Field {
    region: regions.all[at],
    glaze: firsts[at].map(first => dabs[first].glaze) else elsewhere,
  })
}

fn clash(first: Dab, second: Dab) -> Mistake {
  earlier = "{first.glaze.name} at {first.trail.site.text()}"
  second.mistake("one region gets two glazes: {second.glaze.name} here, and {earlier}")
}

pub data Total { glaze: Glaze?, regions: Size, area: Real }

// Lists each glaze that covers something, in order, and then what's bare.
pub fn totals(fields: [Field]) -> List<Total> {
  claim every total in result { total.regions > 0 and is_total(total, fields) }
  claim every field in fields {
    any total in result { total.glaze == field.glaze }
  }

  claim every at, total in result {
    every earlier in result[..at] { earlier.glaze != total.glaze }
  }

  // No area is lost, or counted twice.
  claim result.sum(total => total.area.units()) == fields.sum(field => field.region.units())

  var listed = List<Total>()
  for at, glaze in Glaze.all {
    invariant listed.sum(total => total.area.units()) == area_before(at, fields)
    invariant every total in listed { total.glaze is some(done) and Int(done) < at }
    invariant every field in fields {
      if field.glaze is some(done) and Int(done) < at {
        any total in listed { total.glaze == field.glaze }
      }
    }

    proof area_of_next(glaze, fields)
    total = total_of(glaze, fields)
    if total.regions > 0 { listed.push(total) }
  }

  proof area_of_next(none, fields)
  bare = total_of(none, fields)
  if bare.regions > 0 { listed.push(bare) }
  listed
}

// It counts just the regions with its glaze, and adds up their areas without any rounding.
spec fn is_total(total: Total, fields: [Field]) -> Bool {
  total.regions == fields.count(field => field.glaze == total.glaze)
    and total.area.units()
      == fields.sum(field => if field.glaze == total.glaze { field.region.units() } else { 0 })
}

spec fn rank(glaze: Glaze?) -> Int {
  if glaze is some(known) { Int(known) } else { Glaze.all.size }
}

// The area that's listed before this place in the totals' order.
spec fn area_before(place: Int, fields: [Field]) -> Int {
  fields.sum(field => if rank(field.glaze) < place { field.region.units() } else { 0 })
}

proof fn area_of_next(glaze: Glaze?, fields: [Field]) {
  claim area_before(rank(glaze) + 1, fields)
    == area_before(rank(glaze), fields)
      + fields.sum(field => if field.glaze == glaze { field.region.units() } else { 0 })
}

fn total_of(glaze: Glaze?, fields: [Field]) -> Total {
  claim result.glaze == glaze and is_total(result, fields)

  var total = Total { glaze, regions: 0, area: Real(0) }
  for field in fields {
    if field.glaze != glaze { continue }
    total.regions += 1
    total.area = total.area.plus(field.region.area())
  }

  total
}
