// Where the owner is in the queue, and what she can do there.
import ./decisions
import ./line { Line, Nudge }
import ./plan { Plan }

pub table Page | key: Char | title: Str {
  queue        | '1'       | "Queue"
  mixing       | '2'       | "Mixing"
  packing      | '3'       | "Packing"
}

pub type App {
  pub readonly plan: Plan,
  // The positions of the plan's lines, in the order that they're listed. It stays as it was at the
  // start, so that nothing moves under the cursor.
  pub readonly queue: List<Size>,
  pub row: Size = 0,
  pub readonly shop: Size = 0,
  pub page: Page = :queue,
  pub is_showing_past_days: Bool = false,
  pub is_showing_orders: Bool = false,
  pub readonly revision: Int = 0,
}
  // Every product is in the list.
  claim every at in 0..@plan.lines.size { @queue.has(at) }
  // The desk saves when the revision has gone up, so no change may leave it behind.
  claim every method {
    @revision > old @revision or (@revision == old @revision and @plan == old @plan)
  }

pub fn App.new(take plan: Plan) -> App {
  require not plan.lines.is_empty() and not plan.shops.is_empty()
  claim result.plan == old plan

  var app = App { queue: plan.queue(), plan }
  app.go_to_waiting()
  app
}

pub fn App.line_at(self, row: Size) -> read Line { @plan.lines[@queue[row]] }

pub fn App.line(self) -> read Line { @line_at(@row) }

pub fn App.nudge(edit self, nudge: Nudge) {
  // Only the product on the screen changes.
  claim every at, line in @plan.lines { at == @queue[@row] or line == old @plan.lines[at] }

  // It gets the figure that the card showed for this nudge, unless that's too large to save.
  spec shown = (old @plan.lines[@queue[@row]]).after(nudge)
  claim if decisions.can_save(shown) {
    @plan.lines[@queue[@row]].bake == shown
  } else {
    @plan == old @plan
  }

  if not decisions.can_save(@line().after(nudge)) { return }
  @plan.nudge(@queue[@row], nudge)
  @revision += 1
}

pub fn App.next_shop(edit self) { @shop = (@shop + 1) % @plan.shops.size }

pub fn App.accept(edit self) {
  // Only the product on the screen is accepted, with the figure that it had there.
  claim every at, line in @plan.lines {
    if at == old @queue[@row] {
      line.status is :accepted and line.bake == old @plan.lines[at].bake
    } else {
      line == old @plan.lines[at]
    }
  }

  @plan.accept(@queue[@row])
  @revision += 1
  @go_to_waiting()
}

// Looks from the current row down, and then from the top. If nothing waits, it shows the totals.
fn App.go_to_waiting(edit self) {
  for step in 0..@queue.size {
    row = (@row + step) % @queue.size
    if @line_at(row).is_waiting() {
      @row = row
      return
    }
  }

  @page = :mixing
}
