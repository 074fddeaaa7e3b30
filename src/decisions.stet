// The figures that the owner has touched, in the form that's saved. Everything else is worked out
// again from the records.
import json { Json }
import ./bake { Bake }
import ./line { Kept, Line, Status }
import ./plan { Plan }

// No estimate comes near this. It keeps a damaged file from overflowing a total.
type Quantity = Int where 0 <= it <= 1_000_000_000

// Products and shops go by name, so that the owner's files can be reordered.
pub data Decision {
  product: Text,
  per_tray: Int,
  shops: Map<Text, Quantity>,
  is_accepted: Bool,
  ordered: Size = 0,  // the customers' total when the figure was set
}

data Decisions { products: List<Decision> }
Decisions is Json { is_saved = true }

pub fn can_save(bake: Bake) -> Bool {
  claim result == every sent in bake.quantities { sent <= 1_000_000_000 }

  bake.quantities.all(sent => Quantity.of(sent) is not none)
}

// `earlier` is what had been saved when the program started. Each of those is kept until the owner
// replaces it, even if it doesn't fit today's records, since the mistake may be in the records.
pub fn encode(plan: Plan, earlier: [Decision]) -> Text {
  claim if json.decode_saved<Decisions>(result) returns decisions {
    is_saved(plan, earlier, decisions.products)
  } by {
    equal_is_saved(
      plan,
      earlier,
      decisions_of(plan, earlier).products,
      json.decode_saved<Decisions>(result).products,
    )
  }

  claim json.decode_saved<Decisions>(result) succeeds

  json.encode(decisions_of(plan, earlier))
}

fn decisions_of(plan: Plan, earlier: [Decision]) -> Decisions {
  claim is_saved(plan, earlier, result.products)

  touched = plan.lines.filter(line => line.status is :changed | :accepted)
  made = touched.map(line => decision_of(line, plan.shops))
  kept = earlier.filter(decision => not made.any(newer => newer.product == decision.product))
  Decisions { products: made + kept }
}

fn decision_of(line: Line, shops: [Text]) -> Decision {
  proved require shops.size == line.bake.quantities.size and shops.all_distinct(name => name)
  claim records(result, line, shops)

  var quantities = Map<Text, Quantity>()
  for shop, name in shops { quantities[name] = line.bake.quantities[shop] }
  Decision {
    product: line.product.name,
    per_tray: line.product.per_tray,
    shops: quantities,
    is_accepted: line.status is :accepted,
    ordered: line.bake.ordered,
  }
}

// Returns all that was saved, whether or not the plan could use it.
pub fn restore(edit plan: Plan, saved: Str) -> List<Decision> {
  // A damaged file puts nothing back.
  claim if fails { plan == old plan }
  claim if json.decode_saved<Decisions>(saved) returns decisions {
    succeeds and identical(result, decisions.products) and is_restored(plan, old plan, result)
  }

  earlier = json.decode_saved<Decisions>(saved).products
  put_back(edit plan, earlier)
  earlier
}

// Returns the products that have a decision, but are no longer in the plan.
pub fn unused(plan: Plan, earlier: [Decision]) -> List<Text> {
  earlier
    .map(decision => decision.product)
    .filter(name => not plan.lines.any(line => line.product.name == name))
}

fn put_back(edit plan: Plan, decisions: [Decision]) {
  claim is_restored(plan, old plan, decisions)

  for at in 0..plan.lines.size {
    invariant every done in 0..at {
      is_put_back(plan.lines[done], old plan.lines[done], plan.shops, decisions)
    }

    invariant every later in at..plan.lines.size { plan.lines[later] == old plan.lines[later] }

    line = plan.lines[at]
    decision = decisions.first_where(each => each.product == line.product.name) else continue
    quantities = List.filled_by(plan.shops.size, shop => {
      Size(decision.shops.get(plan.shops[shop]) else line.bake.quantities[shop])
    })

    plan.restore(at, quantities, decision.standing(line, plan.shops))
  }
}

fn Decision.standing(self, line: Line, shops: [Text]) -> Kept {
  claim (result is :accepted) == (@is_accepted and was_made_for(self, line, shops))
  claim (result is :outdated(_)) == not was_made_for(self, line, shops)

  is_same_setup = @per_tray == line.product.per_tray and Set.of(@shops.keys()) == Set.of(shops)
  match (is_same_setup, @ordered == line.bake.ordered) {
    (true, true) => if @is_accepted { :accepted } else { :changed }
    (true, false) => :outdated(:orders_changed)
    (false, true) => :outdated(:setup_changed)
    (false, false) => :outdated(:orders_and_setup_changed)
  }
}

spec fn decision_for(decisions: [Decision], product: Str) -> Decision? {
  decisions[try decisions.find_where(decision => decision.product == product)]
}

// Whether the decision was made for this tray size, this ordered total and exactly these shops.
spec fn was_made_for(decision: Decision, line: Line, shops: [Text]) -> Bool {
  decision.per_tray == line.product.per_tray
    and decision.ordered == line.bake.ordered
    and (every name in shops { decision.shops.has(name) })
    and every name, _ in decision.shops { shops.has(name) }
}

// Whether the decision says just what the line does.
spec fn records(decision: Decision, line: Line, shops: [Text]) -> Bool {
  decision.product == line.product.name
    and decision.is_accepted == (line.status is :accepted)
    and was_made_for(decision, line, shops)
    and every shop, name in shops {
      decision.shops.get(name) is some(sent) and line.bake.quantities.get(shop) == sent
    }
}

// Every figure that the owner has touched is saved as it stands. Any other product keeps the
// decision that it had, or stays without one.
spec fn is_saved(plan: Plan, earlier: [Decision], decisions: [Decision]) -> Bool {
  opaque
  (every line in plan.lines {
    if line.status is :changed | :accepted {
      decision_for(decisions, line.product.name) is some(decision)
        and records(decision, line, plan.shops)
    }
  })
    and every product: Text {
      is_touched(plan, product)
        or decision_for(decisions, product) == decision_for(earlier, product)
    }
}

// What's read back is equal to what was written, though its maps may be in another order.
proof fn equal_is_saved(plan: Plan, earlier: [Decision], written: [Decision], found: [Decision]) {
  require is_saved(plan, earlier, written), found == written
  claim is_saved(plan, earlier, found)

  prove every product: Text {
    decision_for(found, product) == decision_for(written, product)
  }
}

spec fn is_touched(plan: Plan, product: Str) -> Bool {
  any line in plan.lines {
    line.product.name == product and line.status is :changed | :accepted
  }
}

spec fn is_restored(plan: Plan, before: Plan, decisions: [Decision]) -> Bool {
  plan.shops == before.shops
    and plan.lines.size == before.lines.size
    and every at, line in plan.lines { is_put_back(line, before.lines[at], plan.shops, decisions) }
}

// Each shop gets what was saved under its name. A figure comes back accepted only if it was saved
// as accepted, for the same trays, shops and orders, and otherwise it waits.
spec fn is_put_back(line: Line, before: Line, shops: [Text], decisions: [Decision]) -> Bool {
  decision = decision_for(decisions, before.product.name) else return line == before
  saved_as: Status = if decision.is_accepted { :accepted } else { :changed }
  line.product == before.product
    and line.bake.ordered == before.bake.ordered
    and line.status == (if was_made_for(decision, before, shops) { saved_as } else { :outdated })
    and every shop, name in shops {
      if decision.shops.get(name) is some(sent) {
        line.bake.quantities.get(shop) == sent
      } else {
        line.bake.quantities.get(shop) == before.bake.quantities.get(shop)
      }
    }
}

// Saving and resuming loses no decision and makes none up, even if the sales have changed in
// between.
pub proof fn nothing_is_lost(
  left: Plan,
  fresh: Plan,
  resumed: Plan,
  earlier: [Decision],
  decisions: [Decision],
) {
  require is_saved(left, earlier, decisions), is_restored(resumed, fresh, decisions)
  require fresh.shops == left.shops and fresh.lines.size == left.lines.size
  require every at, line in left.lines {
    fresh.lines[at].product == line.product and fresh.lines[at].bake.ordered == line.bake.ordered
  }

  claim every at, line in left.lines {
    if line.status is :changed | :accepted {
      resumed.lines[at].status == line.status and resumed.lines[at].bake == line.bake
    } else {
      is_put_back(resumed.lines[at], fresh.lines[at], left.shops, earlier)
    }
  } by {
    prove identical(
      decision_for(decisions, line.product.name),
      decision_for(decisions, fresh.lines[at].product.name),
    )
    prove is_put_back(resumed.lines[at], fresh.lines[at], left.shops, decisions)
    prove if line.status is :changed | :accepted {
      resumed.lines[at].bake.quantities == line.bake.quantities
    }
  }
}
