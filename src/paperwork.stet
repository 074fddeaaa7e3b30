// A day's two files in the orders folder: the owner's decisions, and the sheets that follow from
// them. The sheets are there only while every product is decided.
import io
import time { Date }
import ./decisions { Decision }
import ./folder { read_if_there }
import ./plan { Plan }
import ./sheets

const orders_folder = "orders"

// What the two files hold. None means that there's no such file.
pub data Paperwork { decisions: Text?, sheets: Text? }

pub fn Paperwork.of(plan: Plan, earlier: [Decision]) -> Paperwork {
  claim (result.sheets is none) == (plan.approved() is none)
  claim result.decisions == decisions.encode(plan, earlier)
    and result.sheets == sheets.printable(plan)

  Paperwork { decisions: decisions.encode(plan, earlier), sheets: sheets.printable(plan) }
}

pub fn decisions_name(date: Date) -> Text { "{orders_folder}/{date}.json" }
pub fn sheets_name(date: Date) -> Text { "{orders_folder}/{date}.txt" }

fn decisions_path(bakery: Path, date: Date) -> Path { "{bakery}/{orders_folder}/{date}.json" }
fn sheets_path(bakery: Path, date: Date) -> Path { "{bakery}/{orders_folder}/{date}.txt" }

pub fn read(bakery: Path, date: Date) -> Paperwork {
  Paperwork {
    decisions: read_if_there(decisions_path(bakery, date)),
    // These are only compared with what they should be, so it doesn't matter if they aren't text.
    sheets: read_sheets(bakery, date).map(bytes => bytes.utf8_lossy()),
  }
}

// Returns none if the day has no sheets.
pub fn read_sheets(bakery: Path, date: Date) -> List<u8>? {
  bytes = io.read(sheets_path(bakery, date)) catch io.Error { reason: :missing, .. } { return none }
  bytes
}

// Two files can't be replaced at once, so the old sheets go first and the new ones come last.
// Wherever this is cut off, the bakers can't find sheets that disagree with the saved decisions.
pub fn save(bakery: Path, date: Date, paperwork: Paperwork) {
  claim never uses files except [io.make_folders, withdraw_sheets, io.save]
  claim before withdraw_sheets(_, _) { not io.save called }
  claim before io.save(path, contents, durable) {
    durable
      and withdraw_sheets(bakery, date) returned _
      and ((path == decisions_path(bakery, date)
          and holds(paperwork.decisions, contents)
          and not io.save called)
        or (path == sheets_path(bakery, date)
          and holds(paperwork.sheets, contents)
          and (paperwork.decisions is none or io.save returned _)))
  }

  // It succeeds only if it has done all of that.
  claim if succeeds {
    withdraw_sheets(bakery, date) returned _
      and io.save never failed
      and io.save.calls.size
        == Int(paperwork.decisions is not none) + Int(paperwork.sheets is not none)
  }

  io.make_folders("{bakery}/{orders_folder}")
  withdraw_sheets(bakery, date)
  if paperwork.decisions is some(text) { io.save(decisions_path(bakery, date), text) }
  if paperwork.sheets is some(text) { io.save(sheets_path(bakery, date), text) }
}

// Replaces the sheets, and leaves the decisions as they are.
pub fn save_sheets(bakery: Path, date: Date, text: Str) {
  claim never uses files except [save]
  claim before io.save(path, contents, _) {
    path == sheets_path(bakery, date) and contents == text.bytes
  }

  save(bakery, date, Paperwork { decisions: none, sheets: text })
}

spec fn holds(text: Text?, contents: [u8]) -> Bool {
  text is some(wanted) and wanted.bytes == contents
}

pub fn withdraw_sheets(bakery: Path, date: Date) {
  claim never uses files except [io.remove]
  claim before io.remove(path, durable) { durable and path == sheets_path(bakery, date) }
  claim if succeeds { io.remove returned _ }

  io.remove(sheets_path(bakery, date))
}
