// The bakery's folder: the records that the owner keeps there.
import io
import time { Date }
import ./customers { Book }
import ./history
import ./line { Line }
import ./plan { Plan }
import ./products
import ./sample
import ./shops { open_names }

pub fn read_plan(folder: Path, date: Date) -> Plan {
  claim if succeeds { result.date == date }

  // The plan is for exactly the products and the shops that were read from the owner's files.
  claim if succeeds {
    any products.read(_, _) returned listed { result.lines.map(line => line.product) == listed }
  }

  claim if succeeds {
    any shops.read(_, _) returned branches { result.shops == open_names(branches, date) }
  }

  // Its figures come from the sales of the weeks before that same date.
  claim if succeeds {
    any history.read(_, _, listed, bake_date) returned histories {
      bake_date == date and every at, product in listed {
        result.lines[at] == Line.new(product, histories, date, result.book)
      }
    }
  }

  // It has the order book as it was read for that date.
  claim if succeeds {
    every customers.read(_, _, _, bake_date) returned book {
      bake_date == date and identical(result.book, book)
    }
  }

  listed = products.read(
    io.read_text("{folder}/{products.doughs_file}"),
    io.read_text("{folder}/{products.products_file}"),
  )
  branches = shops.read(
    io.read_text("{folder}/{shops.shops_file}"),
    read_if_there("{folder}/{shops.closed_file}"),
  )
  sales = io.read_text("{folder}/{history.sales_file}")
  histories = history.read(sales, branches, listed, date)
  book = match read_if_there("{folder}/{customers.customers_file}") {
    some(text) => customers.read(text, branches, listed, date)
    none => Book {}
  }

  Plan.new(listed, histories, date, book)
}

pub fn read_if_there(path: Path) -> Text? {
  text = io.read_text(path) catch io.Error { reason: :missing, .. } { return none }
  text
}

// Invented sales must never be mixed with real ones, so the folder has to be new or empty.
pub fn write_sample(folder: Path, date: Date) {
  claim never uses files except [files.read, io.make_folders, io.save_new]
  claim before io.save_new(_, _) {
    any io.list_names(listed) returned names { listed == folder and names.is_empty() }
  }

  io.make_folders(folder)
  if not io.list_names(folder).is_empty() { fail io.error(folder, :not_empty) }
  for (name, text) in sample.files(date) { io.save_new("{folder}/{name}", text) }
}
