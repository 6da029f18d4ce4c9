// Finds what stands in the way of repairing one panel. Cost plays no part here.
import ./damage { Damage, Mark, Tenths, is_merged, merge }
import ./geometry { Millimeters }
import ./shapes { Shape }
import ./shop { Limits }

must only panic explicitly

pub data Inspection {
  damage: List<Damage>,
  zone_contacts: List<ZoneContact>,
  excesses: List<Excess>,
}

// `mark` is a position among the panel's marks, from 0.
pub data ZoneContact { mark: Size, zone: Text }

// A measurement of the piece of damage that these marks make, which is over its limit.
pub data Excess { marks: List<Size>, measure: Measure, found: Tenths, limit: Tenths }

pub type Measure = size | depth | crease_length | tear_length

pub fn Inspection.allows_repair(self) -> Bool { @zone_contacts.is_empty() and @excesses.is_empty() }

pub spec fn is_clear_of(marks: [Mark], zones: Map<Text, Shape>) -> Bool {
  every mark in marks {
    every _, zone in zones { not mark.shape.touches(zone) }
  }
}

pub spec fn is_within_limits(damage: Damage, limits: Limits) -> Bool {
  damage.size <= limits.size
    and damage.depth <= limits.depth
    and damage.crease_length <= limits.crease_length
    and damage.tear_length <= limits.tear_length
}

pub fn inspect(
  marks: [Mark],
  gap: Millimeters,
  zones: Map<Text, Shape>,
  limits: Limits,
) -> Inspection {
  claim is_merged(result.damage, marks, gap)
  claim result.zone_contacts.is_empty() == is_clear_of(marks, zones)
  claim result.excesses.is_empty()
    == every piece in result.damage { is_within_limits(piece, limits) }

  damage = merge(marks, gap)
  excesses = damage.flat_map(piece => excesses_of(piece, limits))
  Inspection { damage, zone_contacts: zone_contacts(marks, zones), excesses }
}

fn zone_contacts(marks: [Mark], zones: Map<Text, Shape>) -> List<ZoneContact> {
  claim result.is_empty() == is_clear_of(marks, zones)

  var contacts = List<ZoneContact>()
  for at, mark in marks {
    for name, zone in zones {
      invariant contacts.is_empty()
        == (is_clear_of(marks[..at], zones)
          and every seen, shape in zones { _rest.has(seen) or not mark.shape.touches(shape) })

      if mark.shape.touches(zone) { contacts.push(ZoneContact { mark: at, zone: name }) }
    }
  }

  contacts
}

fn excesses_of(damage: Damage, limits: Limits) -> List<Excess> {
  claim result.is_empty() == is_within_limits(damage, limits)

  var excesses = List<Excess>()
  for measure in Measure.all {
    (found, limit): (Tenths, Tenths) = match measure {
      :size => (Tenths(damage.size), Tenths(limits.size))
      :depth => (damage.depth, limits.depth)
      :crease_length => (Tenths(damage.crease_length), Tenths(limits.crease_length))
      :tear_length => (Tenths(damage.tear_length), Tenths(limits.tear_length))
    }

    if found > limit {
      excesses.push(Excess { marks: damage.marks, measure, found, limit })
    }
  }

  excesses
}
