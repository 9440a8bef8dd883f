// The clerk's decisions, arranged for looking up by claim and by item.
import ./decisions { Decision }

pub type Decided {
  closed: Set<Size> = Set(),
  gone: Map<Size, Decision> = Map(),
  rejected: Map<Size, Set<Size>> = Map(),  // the items, by claim
}

pub fn Decided.of(decisions: [Decision]) -> Decided {
  claim every at: Size { result.is_closed(at) == closes(decisions, at) }
  claim every item: Size { result.is_gone(item) == removes(decisions, item) }
  claim every at: Size {
    every item: Size {
      result.is_rejected(at, item) == decisions.has(:rejected(at, item))
    }
  }

  claim every item: Size {
    if result.returned_to(item) is some(at) {
      decisions.has(:returned(at, item))
    } else if result.is_gone(item) {
      decisions.has(:disposed(item))
    }
  }

  var decided = Decided {}
  for decision in decisions {
    if decision.closed_claim() is some(at) { decided.closed.add(at) }
    if decision.gone_item() is some(item) { decided.gone[item] = decision }
    if decision is :rejected(at, item) { decided.rejected.get_or_insert(at, Set()).add(item) }
  }

  decided
}

pub fn Decided.is_closed(self, at: Size) -> Bool { @closed.has(at) }

pub fn Decided.is_gone(self, item: Size) -> Bool { @gone.has(item) }

// Returns none if the item is still here, or was disposed of.
pub fn Decided.returned_to(self, item: Size) -> Size? { @gone.get(item)?.closed_claim() }

pub fn Decided.is_rejected(self, at: Size, item: Size) -> Bool {
  @rejected.get(at) is some(items) and items.has(item)
}

pub fn Decided.rejected_by(self, at: Size) -> List<Size> {
  claim every item: Size { result.has(item) == @is_rejected(at, item) }

  // They're in the order of their file, each once.
  claim every later in 1..result.size { result[later - 1] < result[later] }

  items = @rejected.get(at) else return []
  items.keys().sorted()
}

// Is true if the item may still be offered for the claim.
pub fn Decided.is_left(self, at: Size, item: Size) -> Bool {
  not @is_gone(item) and not @is_rejected(at, item)
}

// Is true if the claim was withdrawn, or had an item returned to it.
pub spec fn closes(decisions: [Decision], at: Int) -> Bool {
  any decision in decisions {
    decision is :returned(closed, _) | :withdrawn(closed) and closed == at
  }
}

// Is true if the item was returned, or disposed of.
pub spec fn removes(decisions: [Decision], item: Int) -> Bool {
  any decision in decisions {
    decision is :returned(_, gone) | :disposed(gone) and gone == item
  }
}
