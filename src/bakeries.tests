// The two bakeries that the tests of the whole program run on.
import ./helpers { book_heading, daily, sales_heading, two_shop_sales }

// The text of each file in a bakery's folder, by name.
pub type Files = Map<Text, Text>

const shops_heading = "shop,mon,tue,wed,thu,fri,sat,sun\n"
const products_heading = "product,dough,grams,per_tray\n"

// The Quay and the Mill, which close on Sundays. Their buns go ahead, and their loaves wait.
pub fn two_shops() -> Files {
  hours = ",8:00-18:00".repeat(6)
  var files = Files()
  files["shops.csv"] = "{shops_heading}Quay{hours},\nMill{hours},\n"
  files["doughs.csv"] = "dough,batch_kg\nWhite,10\n"
  files["products.csv"] = "{products_heading}Bun,White,100,10\nLoaf,White,900,4\n"
  files["sales.csv"] = sales_heading + two_shop_sales().join("\n")
  files
}

// The Harbour, which opens 07:00-18:00 every day. Loaves and pies are each `grams` of White, and 6
// to a tray. By default it has had 12 of each every day, with 1 left, so that nothing waits.
//
// `loaves` and `pies` are rows of sales.csv, and if `pies` is none, there's no such product.
// `doughs` and `book` are the rows of doughs.csv and customers.csv.
pub fn harbour(
  loaves: List<Text> = daily("Loaf"),
  pies: List<Text>? = daily("Pie"),
  grams: Int = 500,
  doughs: Str = "White,10,",
  book: [Text] = [],
) -> Files {
  var files = Files()
  files["shops.csv"] = "{shops_heading}Harbour{",07:00-18:00".repeat(7)}\n"
  files["doughs.csv"] = "dough,batch_kg,smallest_kg\n{doughs}\n"
  files["products.csv"] = "{products_heading}Loaf,White,{grams},6\n"
  if pies is not none { files["products.csv"] += "Pie,White,{grams},6\n" }
  files["sales.csv"] = sales_heading + (loaves + (pies else [])).join("\n")
  if not book.is_empty() { files["customers.csv"] = book_heading + book.join("\n") }
  files
}
