// Keeps the files in step with the screen, and says how they stand.
import extra/term_ui as ui
import extra/tui { Color, Style }
import ./app { App }
import ./decisions { Decision }
import ./paperwork { Paperwork }
import ./products { products_file }
import ./view

const retry_interval = 2s

pub type Desk {
  pub readonly app: App,
  earlier: List<Decision>,  // what had been decided when the program started
  saved: Paperwork,         // what the files held after the last save that worked
  tried_revision: Int? = none,
  pub readonly problem: Text? = none,
  // Sheets that the owner may have printed have since been changed or withdrawn.
  has_replaced_sheets: Bool = false,
}

pub fn Desk.new(take app: App, take earlier: List<Decision>, take saved: Paperwork) -> Desk {
  Desk { app, earlier, saved }
}

pub fn Desk.show(edit self, bakery: Path) {
  view.show(edit @app)
  is_due = if @problem is none {
    not @is_on_disk(bakery)
  } else {
    ui.every("retry", retry_interval)
  }

  if @tried_revision != @app.revision or is_due { @save(bakery) }
  if @warning() is some(warning) { ui.label(" {warning}", style: Style { color: :yellow }) }
  (status, color) = @status()
  ui.label(" {status}", style: Style { color })
}

// A failure is kept in `problem`, so that the owner can carry on deciding.
pub fn Desk.save(edit self, bakery: Path) {
  claim never uses files except [files.read, paperwork.save]

  // What's written is the plan on the screen, under its own date.
  claim before paperwork.save(folder, date, written) {
    folder == bakery
      and date == old @app.plan.date
      and written == Paperwork.of(old @app.plan, old @earlier)
  }

  // Unless a problem is shown, the plan has just been saved, or just been found on the disk.
  claim if @problem is none {
    @saved == Paperwork.of(@app.plan, @earlier)
      and (paperwork.save returned _
        or (old @problem is none and any paperwork.read(from, date) returned found {
          from == bakery and date == @app.plan.date and found == @saved
        }))
  }

  @tried_revision = @app.revision
  wanted = Paperwork.of(@app.plan, @earlier)

  // After a failure, the files may be anywhere between two versions.
  if wanted == @saved and @problem is none and @is_on_disk(bakery) { return }
  if @saved.sheets is not none and @saved.sheets != wanted.sheets { @has_replaced_sheets = true }
  paperwork.save(bakery, @app.plan.date, wanted) catch e {
    @problem = "{e.unquoted()}"
    return
  }

  (@saved, @problem) = (wanted, none)
}

// After a panic, the screen's library puts the desk back as it was before that key, but not the
// files. So `saved` can't be trusted without a look. Files that can't be read are written again.
fn Desk.is_on_disk(self, bakery: Path) -> Bool {
  found = paperwork.read(bakery, @app.plan.date) catch _ { return false }
  found == @saved
}

pub fn Desk.warning(self) -> Text? {
  unused = decisions.unused(@app.plan, @earlier)
  if unused.is_empty() { return none }
  "Not in {products_file}, so your figure isn't used: {unused.join(", ")}"
}

pub fn Desk.status(self) -> (Text, Color) {
  if @problem is some(reason) { return ("Not saved: {reason}", :red) }
  file = paperwork.sheets_name(@app.plan.date)
  waiting = @app.plan.waiting_count().with_noun("product", "products")
  match (@saved.sheets is not none, @has_replaced_sheets) {
    (true, false) => ("The sheets are ready to print, in {file}", :green)
    (true, true) => ("The sheets have changed. Print {file} again.", :yellow)
    (false, false) => ("No sheets yet, with {waiting} to decide.", :usual)
    (false, true) => ("The sheets are withdrawn, with {waiting} to decide.", :yellow)
  }
}
