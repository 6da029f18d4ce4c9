// What can be done to a damaged panel, and which of those actions a panel may get.
import ./billing { Task }

must only panic explicitly

// These go from the mildest to the most drastic.
pub type Action = paintless | repair | replace

pub data Order { panel: Text, action: Action }

pub fn Order.task(self) -> Task {
  match @action {
    :paintless => :paintless(@panel)
    :repair => :repair(@panel)
    :replace => :replace(@panel)
  }
}

// A panel that needs an order.
pub data Choice {
  panel: Text,
  mildest: Action,  // The shop permits this action, and any that's more drastic.
  is_kept: Bool,    // Whether it's on the job's `keep` list.
}

// Whether the shop's zones, limits and terms permit the action.
pub fn Choice.permits(self, action: Action) -> Bool {
  match action {
    :paintless => @mildest == :paintless
    :repair => @mildest != :replace
    :replace => true
  }
}

// Whether the `keep` list allows it too. The list gives way if no repair is permitted.
pub fn Choice.allows(self, action: Action) -> Bool {
  @permits(action) and not (action == :replace and @is_kept and @permits(:repair))
}

pub fn Choice.order(self, action: Action) -> Order { Order { panel: @panel, action } }
