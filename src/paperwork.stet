// A day's two files in the orders folder: the owner's decisions, and the sheets that follow from
// them. The sheets are there only while every product is decided.
import io
import time { Date }
import ./decisions
import ./folder { read_if_there }
import ./plan { Plan }
import ./sheets

const orders_folder = "orders"

// What the two files hold. None means that there's no such file.
pub data Paperwork { decisions: Text?, sheets: Text? }

pub fn Paperwork.of(plan: Plan) -> Paperwork {
  claim (result.sheets is none) == (plan.orders() is none)

  Paperwork { decisions: decisions.encode(plan), sheets: sheets.printable(plan) }
}

pub fn decisions_name(date: Date) -> Text { "{orders_folder}/{date}.json" }
pub fn sheets_name(date: Date) -> Text { "{orders_folder}/{date}.txt" }

fn decisions_path(bakery: Path, date: Date) -> Path { "{bakery}/{orders_folder}/{date}.json" }
fn sheets_path(bakery: Path, date: Date) -> Path { "{bakery}/{orders_folder}/{date}.txt" }

pub fn read(bakery: Path, date: Date) -> Paperwork {
  Paperwork {
    decisions: read_if_there(decisions_path(bakery, date)),
    sheets: read_if_there(sheets_path(bakery, date)),
  }
}

// Two files can't be replaced at once, so the old sheets go first and the new ones come last.
// Wherever this is cut off, the bakers can't find sheets that disagree with the saved decisions.
pub fn save(bakery: Path, date: Date, paperwork: Paperwork) {
  io.make_folders("{bakery}/{orders_folder}")
  withdraw_sheets(bakery, date)
  if paperwork.decisions is some(text) { io.save(decisions_path(bakery, date), text) }
  if paperwork.sheets is some(text) { io.save(sheets_path(bakery, date), text) }
}

pub fn withdraw_sheets(bakery: Path, date: Date) { io.remove(sheets_path(bakery, date)) }
