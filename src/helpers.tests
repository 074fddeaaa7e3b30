// Values that several modules' tests share.
import time { Date }
import ./products { Dough, Product }
import ./shops { Hours, Shop }

pub fn date(text: Str) -> Date { Date.read(text) else panic("that's not a date") }

// The day that the tests bake for.
pub const friday = date("2027-01-08")

pub const white = Dough { name: "White", batch_grams: 10_000 }
pub const bun = Product { name: "Bun", dough: white, grams: 100, per_tray: 10 }
pub const loaf = Product { name: "Loaf", dough: white, grams: 900, per_tray: 4 }

// A shop that's open for ten hours from 8:00, except on Sundays.
pub fn shop(name: Str) -> Shop {
  open: Hours? = Hours { opens: 8 * 60, closes: 18 * 60 }
  Shop { name, week: [open, open, open, open, open, open, none] }
}

pub const sales_heading = "date,shop,product,delivered,left,sold_out\n"
