// The terms in which claims say that marks were drawn again in halves.
import ../damage { Damage, Mark }
import ../geometry { Millimeters }
import ../plane { Place }
import ./measuring { spans_all }

// Whether two marks overlap, and between them show all that `whole` does. They may be the same one.
pub spec fn is_split(whole: Mark, a: Mark, b: Mark) -> Bool {
  opaque
  a.kind == whole.kind
    and b.kind == whole.kind
    and max(a.depth, b.depth) >= whole.depth
    and a.shape.overlaps(b.shape)
    and every place: Place {
      if whole.shape.covers(place) { a.shape.covers(place) or b.shape.covers(place) }
    }
}

// Whether each mark was kept or split. The order may change, and there may be new marks too.
pub spec fn is_redrawn(before: [Mark], after: [Mark]) -> Bool {
  every whole in before {
    after.has(whole) or any a in after {
      any b in after { is_split(whole, a, b) }
    }
  }
}

// Whether each mark lies inside an earlier one. A mark that's drawn larger can join two pieces into
// one, and so save the base price of a repair.
pub spec fn adds_nothing(before: [Mark], after: [Mark]) -> Bool {
  every mark in after {
    any whole in before { lies_in(mark, whole) }
  }
}

pub spec fn lies_in(mark: Mark, whole: Mark) -> Bool {
  opaque
  every place: Place {
    if mark.shape.covers(place) { whole.shape.covers(place) }
  }
}

// `marks` are those of the second piece, whose runs of tears are only measured straight across.
pub spec fn is_no_smaller(piece: Damage, than: Damage, marks: [Mark], gap: Millimeters) -> Bool {
  piece.size >= than.size
    and piece.depth >= than.depth
    and piece.crease_length >= than.crease_length
    and spans_all(piece.tear_length, :tear, than.marks, marks, gap)
}
