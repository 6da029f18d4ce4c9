// Finds what stands in the way of repairing one panel. Cost plays no part here.
import ./damage { Damage, Mark, Tenths, merge }
import ./geometry { Millimeters }
import ./shapes { Shape }
import ./shop { Limits }
import ./specs/merging { is_merged }

must only panic explicitly

pub data Inspection {
  damage: List<Damage>,
  zone_contacts: List<ZoneContact>,
  excesses: List<Excess>,
}

// `mark` is a position among the panel's marks, from 0.
pub data ZoneContact { mark: Size, zone: Text }

// A measurement of the piece of damage that these marks make, which is over its limit.
pub data Excess { marks: List<Size>, measure: Measure, found: Tenths, limit: Tenths }

pub type Measure = size | depth | crease_length | tear_length

pub fn Inspection.allows_repair(self) -> Bool { @zone_contacts.is_empty() and @excesses.is_empty() }

pub spec fn is_clear_of(marks: [Mark], zones: Map<Text, Shape>) -> Bool {
  every mark in marks {
    every _, zone in zones { not mark.shape.overlaps(zone) }
  }
}

pub spec fn is_within_limits(damage: Damage, limits: Limits) -> Bool {
  damage.size <= limits.size
    and damage.depth <= limits.depth
    and damage.crease_length <= limits.crease_length
    and damage.tear_length <= limits.tear_length
}

// Whether that mark does touch that zone.
internal spec fn ZoneContact.is_true(self, marks: [Mark], zones: Map<Text, Shape>) -> Bool {
  @mark < marks.size and zones.get(@zone) is some(zone) and marks[@mark].shape.overlaps(zone)
}

// Whether this gives the piece's own measurement and the limit on it, and is over that limit.
internal spec fn Excess.is_true(self, piece: Damage, limits: Limits) -> Bool {
  @marks == piece.marks and @found > @limit and match @measure {
    :size => @found.units == 10 * piece.size and @limit.units == 10 * limits.size
    :depth => @found == piece.depth and @limit == limits.depth
    :crease_length =>
      @found.units == 10 * piece.crease_length and @limit.units == 10 * limits.crease_length
    :tear_length =>
      @found.units == 10 * piece.tear_length and @limit.units == 10 * limits.tear_length
  }
}

pub fn inspect(
  marks: [Mark],
  gap: Millimeters,
  zones: Map<Text, Shape>,
  limits: Limits,
) -> Inspection {
  claim is_merged(result.damage, marks, gap)
  claim result.zone_contacts.is_empty() == is_clear_of(marks, zones)
  claim result.excesses.is_empty()
    == every piece in result.damage { is_within_limits(piece, limits) }
  claim every contact: ZoneContact {
    result.zone_contacts.has(contact) == contact.is_true(marks, zones)
  }

  claim every excess: Excess {
    result.excesses.has(excess) == any piece in result.damage { excess.is_true(piece, limits) }
  }

  damage = merge(marks, gap)
  excesses = damage.flat_map(piece => excesses_of(piece, limits))
  Inspection { damage, zone_contacts: zone_contacts(marks, zones), excesses }
}

fn zone_contacts(marks: [Mark], zones: Map<Text, Shape>) -> List<ZoneContact> {
  claim result.is_empty() == is_clear_of(marks, zones)
  claim every contact: ZoneContact { result.has(contact) == contact.is_true(marks, zones) }

  var contacts = List<ZoneContact>()
  for at, mark in marks {
    for name, zone in zones {
      invariant contacts.is_empty()
        == (is_clear_of(marks[..at], zones)
          and every seen, shape in zones { _rest.has(seen) or not mark.shape.overlaps(shape) })
      invariant every contact: ZoneContact {
        contacts.has(contact)
          == (contact.is_true(marks, zones)
            and (contact.mark < at or (contact.mark == at and not _rest.has(contact.zone))))
      }

      if mark.shape.touches(zone) { contacts.push(ZoneContact { mark: at, zone: name }) }
    }
  }

  contacts
}

fn excesses_of(damage: Damage, limits: Limits) -> List<Excess> {
  claim result.is_empty() == is_within_limits(damage, limits)
  claim every excess: Excess { result.has(excess) == excess.is_true(damage, limits) }

  var excesses = List<Excess>()
  for measure in Measure.all {
    (found, limit): (Tenths, Tenths) = match measure {
      :size => (Tenths(damage.size), Tenths(limits.size))
      :depth => (damage.depth, limits.depth)
      :crease_length => (Tenths(damage.crease_length), Tenths(limits.crease_length))
      :tear_length => (Tenths(damage.tear_length), Tenths(limits.tear_length))
    }

    if found > limit {
      excesses.push(Excess { marks: damage.marks, measure, found, limit })
    }
  }

  excesses
}
