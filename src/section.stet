// One table on the sheets, and how a baker reads it.
import unicode

// The first column holds names, and the rest hold numbers.
pub data Section { title: Text, headings: List<Text>, rows: List<List<Text>> }

pub data Column { heading: Text, cells: List<Text> }

pub fn Column.new(heading: Str, take cells: List<Text>) -> Column { Column { heading, cells } }

// Leaves out each row whose first number is 0, since there's nothing to make or to pack.
pub fn Section.of(title: Str, columns: [Column]) -> Section {
  proved require columns.size >= 2 and columns[0].cells.all_distinct(name => name)
  proved require every column in columns { column.cells.size == columns[0].cells.size }
  proved require columns.all_distinct(column => column.heading)
  claim result.title == title and result.headings == columns.map(column => column.heading)
  claim result.lists_only(columns[0].cells)
  claim every row, name in columns[0].cells {
    every at in 1..columns.size {
      result.cell(name, columns[at].heading)
        == if columns[1].cells[row] == "0" { "0" } else { columns[at].cells[row] }
    }
  }

  listed =
    List.filled_by(columns[0].cells.size, row => row).filter(row => columns[1].cells[row] != "0")
  Section {
    title,
    headings: columns.map(column => column.heading),
    rows: listed.map(row => columns.map(column => column.cells[row])),
  }
}

// A screen has only so many `columns`, and there a long name gives way, so that no number is cut.
pub fn Section.text(self, columns: Size?) -> Text {
  if @rows.is_empty() { return "{@title}\nNothing\n" }
  var alignments = List.filled(@headings.size, unicode.Align.right)
  alignments[0] = :left
  var rows = [@headings] + @rows
  if columns is some(room) {
    name_width = max(room - numbers_width(rows), 1)
    for edit row in rows { row[0] = unicode.truncate(row[0], name_width) }
  }

  "{@title}\n{unicode.format_table(rows, alignments)}"
}

// Counts the two spaces before each column.
fn numbers_width(rows: [List<Text>]) -> Int {
  var width = 0
  for column in 1..rows[0].size {
    widest =
      rows.map(row => unicode.display_width(row[column])).max() else panic("there are headings")
    width += 2 + widest
  }

  width
}

// Each row is for one of these names, and no name has two rows.
pub spec fn Section.lists_only(self, names: [Text]) -> Bool {
  @rows.all_distinct(row => row.first()) and every row in @rows {
    row.size == @headings.size and row.size > 0 and names.has(row[0])
  }
}

// What's written under this heading in the row for `name`. What isn't listed reads as 0.
pub spec fn Section.cell(self, name: Str, heading: Str) -> Str {
  at = @rows.find_where(row => row.first() == name) else return "0"
  column = @headings.find_where(each => each == heading) else return ""
  @rows[at].get(column) else ""
}

// A cell that isn't a whole number reads as -1, which no claim accepts.
pub spec fn Section.number(self, name: Str, heading: Str) -> Int {
  parsed_int(@cell(name, heading)) else -1
}
