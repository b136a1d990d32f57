// Decides which glaze each region gets, or refuses to.
import ./glaze { Dab, Glaze }
import ./real { Real }
import ./regions { Region, Regions }
import ./syntax { Mistake }

// A region without a glaze stays bare.
pub data Field { region: Region, glaze: Glaze? }

pub fn fields_of(regions: Regions, dabs: [Dab], elsewhere: Glaze?) -> List<Field> {
  var firsts = List<Size?>.filled(regions.all.size, none)
  for at, dab in dabs {
    match regions.place_of(dab.point) {
      :off_tile => {}
      :on_segment => fail dab.mistake("ambiguous region: the point is on a painted segment")
      :in_region(region) => match firsts[region] {
        none => firsts[region] = at
        some(first) => if dabs[first].glaze != dab.glaze { fail clash(dabs[first], dab) }
      }
    }
  }

  List.filled_by(firsts.size, at => Field {
    region: regions.all[at],
    glaze: firsts[at].map(first => dabs[first].glaze) else elsewhere,
  })
}

fn clash(first: Dab, second: Dab) -> Mistake {
  earlier = "{first.glaze.name} at {first.site.text()}"
  second.mistake("one region gets two glazes: {second.glaze.name} here, and {earlier}")
}

pub data Total { glaze: Glaze?, regions: Size, area: Real }

// Lists each glaze that covers something, in order, and then what's bare.
pub fn totals(fields: [Field]) -> List<Total> {
  coats: List<Glaze?> = Glaze.all.map(glaze => some(glaze)) + [none]
  coats.map(coat => total_of(coat, fields)).filter(total => total.regions > 0)
}

fn total_of(glaze: Glaze?, fields: [Field]) -> Total {
  var total = Total { glaze, regions: 0, area: Real(0) }
  for field in fields {
    if field.glaze != glaze { continue }
    total.regions += 1
    total.area = total.area.plus(field.region.area())
  }

  total
}
