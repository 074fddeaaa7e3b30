// The figures that the owner has touched, in the form that's saved. Everything else is worked out
// again from the records.
import json { Json }
import ./line { Kept, Line }
import ./plan { Plan }

// No estimate comes near this. It keeps a damaged file from overflowing a total.
type Quantity = Int where 0 <= it <= 1_000_000_000

// Products and shops go by name, so that the owner's files can be reordered.
data Decision { product: Text, per_tray: Int, shops: Map<Text, Quantity>, is_accepted: Bool }

data Decisions { products: List<Decision> }
Decisions is Json { is_saved = true }

pub fn encode(plan: Plan) -> Text {
  touched = plan.lines.filter(line => line.status is :changed | :accepted)
  json.encode(Decisions { products: touched.map(line => decision_of(line, plan.shops)) })
}

fn decision_of(line: Line, shops: [Text]) -> Decision {
  var quantities = Map<Text, Quantity>()
  for shop, name in shops { quantities[name] = line.bake.quantities[shop] }
  Decision {
    product: line.product.name,
    per_tray: line.product.per_tray,
    shops: quantities,
    is_accepted: line.status is :accepted,
  }
}

pub fn restore(edit plan: Plan, saved: Str) {
  decisions = json.decode_saved<Decisions>(saved).products
  for at in 0..plan.lines.size {
    line = plan.lines[at]
    decision = decisions.first_where(each => each.product == line.product.name) else continue
    quantities = List.filled_by(plan.shops.size, shop => {
      Size(decision.shops.get(plan.shops[shop]) else line.bake.quantities[shop])
    })

    is_same_setup = decision.per_tray == line.product.per_tray
      and Set.of(decision.shops.keys()) == Set.of(plan.shops)
    kept: Kept = if not is_same_setup {
      :outdated
    } else if decision.is_accepted {
      :accepted
    } else {
      :changed
    }

    plan.restore(at, quantities, kept)
  }
}
