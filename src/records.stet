// Reads the owner's CSV files, and says where a mistake is.
import csv
import unicode

// Names are drawn on the terminal and printed, so they can't hold control characters.
pub type Name = Text where is_name(it), "must be a name, on one line"

fn is_name(text: Str) -> Bool {
  not text.is_empty() and text.chars.all(char => not char.is_unsafe_to_print())
}

// Something in a file that the owner has to correct.
pub data Mistake { file: Text, line: Int, reason: Text }

pub Mistake is Shown {
  fn text(self) -> Text { "{@file}, line {@line}: {@reason}" }
}

// Where a row came from.
pub data Place { file: Text, line: Int }

pub fn Place.mistake(self, reason: Str) -> Mistake { Mistake { file: @file, line: @line, reason } }

// Returns each row of a file. Columns are found by their headings, in any order and either case.
// It has to have all of them, apart from those in `may_lack`.
pub fn read<Row: csv.Csv + Owned>(
  file: Str,
  text: Str,
  may_lack: [Str] = [],
) -> List<(Place, Row)> {
  var rows = List<(Place, Row)>()
  columns = csv.column_names<Row>()
  {
    var reader = csv.named_reader(text, separator_for(text, columns))
    reader.rename_columns(heading => column_name(heading))
    for heading in columns {
      if not reader.names.has(heading) and not may_lack.has(heading) {
        fail Mistake { file, line: 1, reason: "there's no column called {heading}" }
      }
    }

    used = columns.filter_map(column => reader.names.find(column))
    options = csv.RecordOptions { allow_missing: may_lack, trim_cells: true, decimal_mark: :point }
    while reader.next() {
      // Spreadsheets save an empty row as a line of commas. Other columns have no say in it.
      if used.all(at => reader.row[at].is_blank()) { continue }
      row = reader.decode<Row>(options)
      rows.push((Place { file, line: reader.line }, row))
    }
  } catch e {
    fail match e {
      Mistake(mistake) => mistake
      csv.ParseError(error) => Mistake { file, line: error.line, reason: "{error.kind.message()}" }
      csv.RecordError(error) => Mistake {
        file,
        line: error.line,
        reason: "{error.column} {error.message}",
      }
    }
  }

  rows
}

fn column_name(heading: Str) -> Text { unicode.trim(heading).lower_ascii() }

const separators: [csv.Separator; 4] = [',', ';', '\t', '|']

// Returns the separator that finds the most of these columns in the first row. csv.guess_separator
// looks at the later rows too, so a note in one of those can mislead it.
fn separator_for(text: Str, columns: [Text]) -> csv.Separator {
  separators.max_by(separator => {
    var reader = csv.reader(text, separator)

    // With the wrong separator, a quoted heading is invalid CSV.
    _ = reader.next() catch _ { return -1 }
    columns.count(column => reader.row.any(heading => column_name(heading) == column))
  }) else panic("there are separators")
}
