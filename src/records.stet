// Reads the owner's CSV files, and says where a mistake is.
import csv
import unicode

// Names are drawn on the terminal and printed, so they can't hold control characters.
pub type Name = Text where is_name(it), "must be a name, on one line"

fn is_name(text: Str) -> Bool {
  not text.is_empty() and text.chars.all(char => not char.is_unsafe_to_print())
}

// Something in a file that the owner has to correct.
pub data Mistake { file: Text, line: Int, reason: Text }

pub Mistake is Shown {
  fn text(self) -> Text { "{@file}, line {@line}: {@reason}" }
}

// Where a row came from.
pub data Place { file: Text, line: Int }

pub fn Place.mistake(self, reason: Str) -> Mistake { Mistake { file: @file, line: @line, reason } }

// Returns each row of a file. Columns are found by their headings, in any order and either case.
// It has to have all of them, apart from those in `may_lack`.
pub fn read<Row: csv.Csv + Owned>(
  file: Str,
  text: Str,
  may_lack: [Str] = [],
) -> List<(Place, Row)> {
  var rows = List<(Place, Row)>()
  {
    var reader = csv.named_reader(text, csv.guess_separator(text))
    reader.rename_columns(heading => unicode.trim(heading).lower_ascii())
    for heading in csv.column_names<Row>() {
      if not reader.names.has(heading) and not may_lack.has(heading) {
        fail Mistake { file, line: 1, reason: "there's no column called {heading}" }
      }
    }

    options = csv.RecordOptions { allow_missing: may_lack, trim_cells: true, decimal_mark: :point }
    while reader.next() {
      // Spreadsheets save an empty row as a line of commas.
      if reader.row.all(cell => cell.is_blank()) { continue }
      row = reader.decode<Row>(options)
      rows.push((Place { file, line: reader.line }, row))
    }
  } catch e {
    fail match e {
      Mistake(mistake) => mistake
      csv.ParseError(error) => Mistake { file, line: error.line, reason: "{error.kind.message()}" }
      csv.RecordError(error) => Mistake {
        file,
        line: error.line,
        reason: "{error.column} {error.message}",
      }
    }
  }

  rows
}
