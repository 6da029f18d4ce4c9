// What `estimate` returns, which is also what the command prints as JSON.
import json { Json }
import ./billing { Bill, Task }
import ./choosing { Comparison }
import ./damage { Damage }
import ./inspection { Excess, ZoneContact }
import ./money { Money }
import ./orders { Action, Order }
import ./paintless { Assessment }

must only panic explicitly

pub data Estimate {
  verdicts: List<Verdict>,  // One for each damaged panel, by name.
  bill: Bill,
  threshold: Money,  // The lowest bill that makes the car a total loss.
  is_total_loss: Bool,

  // Given if the same job with no `keep` list has a lower bill.
  with_none_kept: Outcome? = none,
}

pub Estimate is Json

pub data Outcome { total: Money, is_total_loss: Bool }

pub data Verdict {
  panel: Text,
  action: Action,
  reasons: List<Reason>,
  damage: List<Damage>,
  work: List<Task>,  // All that the action calls for, some of which other panels may share.

  // Given if the panel has a paintless entry, may be repaired, and has a mark with intact paint.
  paintless: Assessment? = none,

  // Whether the job lists the panel to keep, though it may not be repaired.
  is_keep_overruled: Bool = false,
}

pub Verdict is Json { omits_defaults = true }

// A verdict gives everything that forbids a repair, or else the costs that decided it.
pub type Reason = forbidden_zone(ZoneContact) | over_limit(Excess) | cost(Comparison)

pub Reason is Json { tag = :member("reason") }

internal fn Verdict.order(self) -> Order { Order { panel: @panel, action: @action } }

pub fn Verdict.task(self) -> Task {
  // The claims about the bill use this function, so it needs one of its own.
  claim result == match @action {
    :paintless => Task.paintless(@panel)
    :repair => Task.repair(@panel)
    :replace => Task.replace(@panel)
  }

  @order().task()
}
