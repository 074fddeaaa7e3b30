// One table on the sheets, and how a baker reads it.
import unicode

// The first column holds names, and the rest hold numbers.
pub data Section { title: Text, headings: List<Text>, rows: List<List<Text>> }

// Leaves out each row whose first number is 0, since there's nothing to make or to pack.
pub fn Section.of(title: Str, headings: [Text], rows: [List<Text>]) -> Section {
  proved require headings.size >= 2 and every row in rows { row.size == headings.size }
  proved require rows.all_distinct(row => row[0])
  claim result.title == title and result.lists_only(rows.map(row => row[0]))
  claim every row in rows {
    every column in 1..row.size {
      result.cell(row[0], column) == if row[1] == "0" { "0" } else { row[column] }
    }
  }

  Section { title, headings, rows: rows.filter(row => row[1] != "0") }
}

// A screen has only so many `columns`, and there a long name gives way, so that no number is cut.
pub fn Section.text(self, columns: Size?) -> Text {
  if @rows.is_empty() { return "{@title}\nNothing\n" }
  var alignments = List.filled(@headings.size, unicode.Align.right)
  alignments[0] = :left
  var rows = [@headings] + @rows
  if columns is some(room) {
    name_width = max(room - numbers_width(rows), 1)
    for edit row in rows { row[0] = unicode.truncate(row[0], name_width) }
  }

  "{@title}\n{unicode.format_table(rows, alignments)}"
}

// Counts the two spaces before each column.
fn numbers_width(rows: [List<Text>]) -> Int {
  var width = 0
  for column in 1..rows[0].size {
    widest =
      rows.map(row => unicode.display_width(row[column])).max() else panic("there are headings")
    width += 2 + widest
  }

  width
}

// Each row is for one of these names, and no name has two rows.
pub spec fn Section.lists_only(self, names: [Text]) -> Bool {
  @rows.all_distinct(row => row.first()) and every row in @rows {
    row.size == @headings.size and row.size > 0 and names.has(row[0])
  }
}

// What's written in this column of the row for `name`. What isn't listed reads as 0.
pub spec fn Section.cell(self, name: Str, column: Size) -> Str {
  at = @rows.find_where(row => row.first() == name) else return "0"
  @rows[at].get(column) else ""
}

// A cell that isn't a whole number reads as -1, which no claim accepts.
pub spec fn Section.number(self, name: Str, column: Size) -> Int {
  parsed_int(@cell(name, column)) else -1
}
