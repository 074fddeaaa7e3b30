import ./helpers { complaint }

fn from_rows(doughs: Str, products: Str) -> List<Product> {
  read("dough,batch_kg\n{doughs}", "product,dough,grams,per_tray\n{products}")
}

test "a product knows its dough" {
  rye = Dough { name: "Rye", batch_grams: 12_500 }
  expect from_rows("White,20\nRye,12.5", "Loaf,Rye,900,6")
    == [Product { name: "Loaf", dough: rye, grams: 900, per_tray: 6 }]
}

test "a weight may have three places in a file with semicolons too" {
  listed = read("dough;batch_kg\nRye;7.125", "product,dough,grams,per_tray\nLoaf,Rye,900,6")
  expect listed[0].dough.batch_grams == 7125
}

test "a comma in a weight, or a point in a count, is refused and not guessed at" {
  (kg, grams) = each(("7,5", "900"), ("7,500", "900"), ("7", "1.000"), ("7", "1,000"))
  expect read(
    "dough;batch_kg\nRye;{kg}",
    "product;dough;grams;per_tray\nLoaf;Rye;{grams};6",
  ) fails _
}

test "mistakes are refused" {
  expect complaint(() => from_rows("Rye,1", "Bun,Ry,90,6"))
    == "products.csv, line 2: Ry isn't in doughs.csv"
  expect complaint(() => from_rows("Rye,1", "Bun,Rye,90,6\nBun,Rye,80,6"))
    == "products.csv, line 3: Bun is listed twice"
  expect complaint(() => from_rows("Rye,1", "Bun,Rye,90,0"))
    == "products.csv, line 2: per_tray must be 1 to 10000"
  expect complaint(() => from_rows("Rye,1", "")) == "products.csv, line 1: there are no products"
  expect complaint(() => from_rows("Rye,1\nRye,2", "")) == "doughs.csv, line 3: Rye is listed twice"
  expect complaint(() => from_rows("Rye,0", ""))
    == "doughs.csv, line 2: batch_kg must be above 0, and at most 10000"
}

fn smallest_of(doughs_csv: Str) -> BatchGrams? { read_doughs(doughs_csv)["Rye"].smallest_grams }

test "smallest_kg is written like batch_kg, and may be blank or missing" {
  expect smallest_of("dough,batch_kg,smallest_kg\nRye,10,2.2") == 2200
  expect smallest_of("dough,batch_kg,smallest_kg\nRye,10,10") == 10_000
  expect smallest_of(" Smallest_KG ;dough;batch_kg\n 0.001 ;Rye;10") == 1
  expect smallest_of("dough,batch_kg,smallest_kg\nRye,10,{each("", " ")}") is none
  expect smallest_of("dough,batch_kg\nRye,10") is none
}

test "smallest_kg has to be a weight above 0, and at most batch_kg" {
  kg = each("0", "-1", "10.001", "10.5", "99999999", "some", "2,5", "2.0001")
  expect read_doughs("dough;batch_kg;smallest_kg\nWhite;20;12\nRye;10;{kg}") fails records.Mistake {
    file: "doughs.csv",
    line: 3,
    ..,
  }
}

test "only smallest_kg may be left out" {
  expect read_doughs("dough,smallest_kg\nRye,3") fails records.Mistake {
    reason: "there's no column called batch_kg",
    ..,
  }
}
