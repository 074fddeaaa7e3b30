// Where the owner is in the queue, and what she can do there.
import ./line { Line, Nudge }
import ./plan { Plan }

pub table Page | key: Char | title: Str {
  queue        | '1'       | "Queue"
  mixing       | '2'       | "Mixing"
  packing      | '3'       | "Packing"
}

pub data App {
  plan: Plan,
  // The positions of the plan's lines, in the order that they're listed. It stays as it was at the
  // start, so that nothing moves under the cursor.
  queue: List<Size>,
  row: Size = 0,
  shop: Size = 0,
  page: Page = :queue,
  is_showing_past_days: Bool = false,
  revision: Int = 0,  // goes up whenever the plan may have changed
}

pub fn App.new(take plan: Plan) -> App {
  require not plan.lines.is_empty() and not plan.shops.is_empty()

  var app = App { queue: plan.queue(), plan }
  app.go_to_waiting()
  app
}

pub fn App.line_at(self, row: Size) -> read Line { @plan.lines[@queue[row]] }

pub fn App.line(self) -> read Line { @line_at(@row) }

pub fn App.nudge(edit self, nudge: Nudge) {
  @plan.nudge(@queue[@row], nudge)
  @revision += 1
}

pub fn App.next_shop(edit self) { @shop = (@shop + 1) % @plan.shops.size }

pub fn App.accept(edit self) {
  @plan.accept(@queue[@row])
  @revision += 1
  @go_to_waiting()
}

// Looks from the current row down, and then from the top. If nothing waits, it shows the totals.
fn App.go_to_waiting(edit self) {
  for step in 0..@queue.size {
    row = (@row + step) % @queue.size
    if @line_at(row).is_waiting() {
      @row = row
      return
    }
  }

  @page = :mixing
}
