// How much of each dough to mix.
import ./bake { Bake }
import ./products { Dough, Product }

// An approved product.
pub data Order { product: Product, bake: Bake }

pub fn Order.grams(self) -> Size { @bake.pieces() * @product.grams }

pub data Mix { dough: Dough, needed_grams: Size, batches: Size }

pub fn Mix.grams(self) -> Size { @batches * @dough.batch_grams }

// The dough for every piece that goes to a shop or a customer, or is kept as a spare.
pub spec fn dough_for(orders: [Order], dough: Dough) -> Int {
  orders.sum(order => if order.product.dough == dough {
    (order.bake.quantities.sum() + order.bake.ordered + order.bake.spares) * order.product.grams
  } else {
    0
  })
}

// The products that share a dough are added up before it's rounded to batches.
pub fn mixes(orders: [Order]) -> List<Mix> {
  // Every product's dough is ordered, once, and no other.
  claim every order in orders {
    any mix in result { mix.dough == order.product.dough }
  }

  claim every mix in result {
    any order in orders { mix.dough == order.product.dough }
  }

  claim every i in 0..result.size {
    every j in 0..i { result[i].dough != result[j].dough }
  }

  // There's enough of it, and a batch fewer wouldn't be.
  claim every mix in result {
    mix.needed_grams == dough_for(orders, mix.dough)
      and mix.batches * mix.dough.batch_grams >= mix.needed_grams
      and (mix.batches - 1) * mix.dough.batch_grams < mix.needed_grams
  }

  doughs_of(orders).map(dough => Mix.of(dough, orders))
}

fn doughs_of(orders: [Order]) -> List<Dough> {
  claim every order in orders { result.has(order.product.dough) }
  claim every dough in result {
    any order in orders { dough == order.product.dough }
  }

  claim every i in 0..result.size {
    every j in 0..i { result[i] != result[j] }
  }

  var doughs = List<Dough>()
  for order in orders { doughs.push_unique(order.product.dough) }

  doughs
}

fn Mix.of(dough: Dough, orders: [Order]) -> Mix {
  claim result.dough == dough and result.needed_grams == dough_for(orders, dough)
  claim (result.batches - 1) * dough.batch_grams
    < result.needed_grams
    <= result.batches * dough.batch_grams

  needed_grams = orders.sum(order => if order.product.dough == dough { order.grams() } else { 0 })
  Mix { dough, needed_grams, batches: needed_grams.ceil_div(dough.batch_grams) }
}
