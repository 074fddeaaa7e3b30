import ./helpers { complaint }

data Loaf { name: Name, count: u8 }
Loaf is csv.Csv

fn loaves(text: Str) -> List<Loaf> { read<Loaf>("a.csv", text).map(((_, loaf)) => loaf) }

test "a file is read as a spreadsheet saves it" {
  expected = [Loaf { name: "Rye", count: 3 }]
  expect loaves("name,count\nRye,3\n") == expected
  expect loaves("\u{feff}Count; Name;Note\r\n3; Rye ;dark\r\n;;\r\n") == expected
}

test "a mistake is reported with its file and line" {
  expect complaint(() => loaves("")) == "a.csv, line 1: there's no column called name"
  expect complaint(() => loaves("name\n")) == "a.csv, line 1: there's no column called count"
  expect complaint(() => loaves("name;cuont\n")) == "a.csv, line 1: there's no column called count"
  expect complaint(() => loaves(`"nom";"nombre"`)) == "a.csv, line 1: there's no column called name"
  expect complaint(() => loaves("name,count\nRye,3\n\nBun,many\n"))
    == "a.csv, line 4: count must be a whole number"
  expect complaint(() => loaves("name,count\nRye,3,4\n"))
    == "a.csv, line 2: a row has a different number of cells than the header"
}

test "a name can't be blank or hold an escape code" {
  expect complaint(() => loaves("name,count\n,3\n"))
    == "a.csv, line 2: name must be a name, on one line"
  expect complaint(() => loaves("name,count\n\x1b[2J,3\n"))
    == "a.csv, line 2: name must be a name, on one line"
}

table Scrap       | written: Str {
  word            | "name"
  comma           | ","
  semicolon       | ";"
  tab             | "\t"
  bar             | "|"
  quote           | `""`
  space           | " "
  line_feed       | "\n"
  carriage_return | "\r"
  control         | "\x00\x1b"
  rows            | "a,b;c\td|e\nf,g;h\ti|j\n"
}

fn quoted(scraps: [Scrap]) -> Text { `"` + scraps.map(scrap => scrap.written).join("") + `"` }

test "whatever is quoted in an unused column, wherever it is, the same rows are read" (
  notes: [List<Scrap>; 4],
) {
  (separator, column) = (each(",", ";", "\t", "|"), each(0..=2))
  var rows: List<List<Text>> = [["name", "count"], ["Rye", "3"], ["", ""], ["Bun", "5"]]
  for at, note in notes {
    // The comma keeps the heading from being that of a column that's used.
    rows[at].insert(column, quoted(if at == 0 { note + [:comma] } else { note }))
  }

  expect loaves(rows.map(cells => cells.join(separator)).join(each("\n", "\r\n")))
    == [Loaf { name: "Rye", count: 3 }, Loaf { name: "Bun", count: 5 }]
}

test "an unused heading can have more of another separator, even without quotes" {
  expect loaves("name;count;street, town, county, code\nRye;3;here\n")
    == [Loaf { name: "Rye", count: 3 }]
}

test "a row that has only a note is as empty as one that hasn't" {
  expect loaves("name,count,note\n,,{each(`""`, `"Summer orders"`)}\n") == []
}
