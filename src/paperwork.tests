import sim
import system { FakeDisk }
import ./helpers { friday }

with Fs, Disk, FileInfo, FileControl = FakeDisk.new()

fn after_extra_trays(trays: Size, is_accepted: Bool) -> Paperwork {
  var plan = helpers.two_shop_plan()
  for _ in 0..trays { plan.nudge(1, :tray_more) }
  if is_accepted { plan.accept(1) }
  Paperwork.of(plan, [])
}

test "the sheets are there only while everything is decided" {
  expect read("shop", friday) == Paperwork { decisions: none, sheets: none }
  for is_accepted in [false, true, false] {
    save("shop", friday, after_extra_trays(1, is_accepted))
    expect read("shop", friday) == after_extra_trays(1, is_accepted)
    expect Fs.files.has("shop/orders/2027-01-08.txt") == is_accepted
  }
}

fn on_disk(name: Str) -> Text? { Fs.files.get("shop/{name}").map(bytes => bytes.utf8_lossy()) }

// The decisions are one of the two versions, and any sheets are that version's.
fn is_consistent(before: Paperwork, after: Paperwork) -> Bool {
  printed = on_disk(sheets_name(friday))
  [before, after].any(version => {
    on_disk(decisions_name(friday)) == version.decisions
      and (printed is none or printed == version.sheets)
  })
}

test "whatever fails during a save, the sheets never disagree with the decisions" {
  before = after_extra_trays(0, true)
  after = after_extra_trays(2, each(true, false))
  save("shop", friday, before)
  always(
    () => is_consistent(before, after),
    () => {
      simulate(() => sim.with_crashes(() => {
        save("shop", friday, after) catch _ {}
      }))

      Disk.restart(Sim.below(9))
    },
  )
}
