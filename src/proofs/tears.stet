// Proves that no tear is repaired if its line is longer than the limit.
import ../estimate { estimate }
import ../geometry { Segment }
import ../job { Job }
import ../shapes { Line, segments_through }
import ../shop { Shop }
import ./roots { floor_root }

// How many whole steps of 1 / `per` millimeters fit along the segment.
spec fn steps_along(segment: Segment, per: Int) -> Int {
  (x, y) = (per * (segment.to.x - segment.from.x), per * (segment.to.y - segment.from.y))
  floor_root(x * x + y * y)
}

// Whether the line's true length is within the limit. That needn't be a fraction, so this says that
// no ruler finds it longer, however fine its steps are.
pub spec fn is_no_longer(line: Line, limit: Int) -> Bool {
  opaque
  every per: Int {
    per <= 0
      or segments_through(line.points).sum(segment => steps_along(segment, per)) <= per * limit
  }
}

pub spec fn has_no_long_tear(shop: Shop, job: Job, name: Text) -> Bool {
  shop.panels.get(name) is some(panel)
    and shop.materials.get(panel.material) is some(material)
    and every mark in job.marks_on(name) {
      if mark.kind == :tear and mark.shape is :line(line) {
        is_no_longer(line, material.limits.tear_length)
      }
    }
}

pub proof fn long_tear_is_never_repaired(shop: Shop, job: Job) {
  claim if estimate(shop, job) returns result {
    every verdict in result.verdicts {
      verdict.action == :replace or has_no_long_tear(shop, job, verdict.panel)
    }
  }
}
