data Loaf { name: Name, count: u8 }
Loaf is csv.Csv

fn loaves(text: Str) -> List<Loaf> { read<Loaf>("a.csv", text).map(((_, loaf)) => loaf) }

fn complaint(text: Str) -> Text {
  _ = loaves(text) catch e { return "{e}" }
  ""
}

test "a file is read as a spreadsheet saves it" {
  expected = [Loaf { name: "Rye", count: 3 }]
  expect loaves("name,count\nRye,3\n") == expected
  expect loaves("\u{feff}Count; Name;Note\r\n3; Rye ;dark\r\n;;\r\n") == expected
}

test "a mistake is reported with its file and line" {
  expect complaint("") == "a.csv, line 1: there's no column called name"
  expect complaint("name\n") == "a.csv, line 1: there's no column called count"
  expect complaint("name,count\nRye,3\n\nBun,many\n")
    == "a.csv, line 4: count must be a whole number"
  expect complaint("name,count\nRye,3,4\n")
    == "a.csv, line 2: a row has a different number of cells than the header"
}

test "a name can't be blank or hold an escape code" {
  expect complaint("name,count\n,3\n") == "a.csv, line 2: name must be a name, on one line"
  expect complaint("name,count\n\x1b[2J,3\n") == "a.csv, line 2: name must be a name, on one line"
}
