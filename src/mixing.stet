// How much of each dough to mix.
import ./bake { Bake }
import ./products { BatchGrams, Dough, Product }

// The recipe cards go in these steps.
const half_kilo = 500

// A product, and the figure that goes ahead for it.
pub data Approved { product: Product, bake: Bake }

pub fn Approved.grams(self) -> Size { @bake.pieces() * @product.grams }

// `batches` counts the last one, and all the others are full.
pub data Mix { dough: Dough, needed_grams: Size, batches: Size, last_grams: BatchGrams }

pub fn Mix.grams(self) -> Size { (@batches - 1) * @dough.batch_grams + @last_grams }

// The dough for every piece that goes to a shop or a customer, or is kept as a spare.
pub spec fn dough_for(approved: [Approved], dough: Dough) -> Int {
  approved.sum(item => if item.product.dough == dough {
    (item.bake.quantities.sum() + item.bake.ordered + item.bake.spares) * item.product.grams
  } else {
    0
  })
}

// The last batch, in the words of NOTES.md.
pub spec fn last_batch_for(dough: Dough, needed: Int) -> Int {
  full = dough.batch_grams
  remainder = needed % full
  smallest = dough.smallest_grams else return full
  if remainder == 0 { return full }

  below = remainder - remainder % 500
  nearest = if remainder - below < 250 { below } else { below + 500 }
  asked = if nearest < smallest { smallest } else if nearest > full { full } else { nearest }
  if asked >= remainder { asked } else { min(below + 500, full) }
}

// The products that share a dough are added up before it's rounded to batches.
pub fn mixes(approved: [Approved]) -> List<Mix> {
  // Every product's dough is mixed, once, and no other.
  claim every item in approved {
    any mix in result { mix.dough == item.product.dough }
  }

  claim every mix in result {
    any item in approved { mix.dough == item.product.dough }
  }

  claim every i in 0..result.size {
    every j in 0..i { result[i].dough != result[j].dough }
  }

  // There's enough of it, and a batch fewer wouldn't be.
  claim every mix in result {
    mix.needed_grams == dough_for(approved, mix.dough)
      and (mix.batches - 1) * mix.dough.batch_grams + mix.last_grams >= mix.needed_grams
      and (mix.batches - 1) * mix.dough.batch_grams < mix.needed_grams
  }

  claim every mix in result {
    mix.last_grams == last_batch_for(mix.dough, mix.needed_grams)
      and mix.dough.can_mix(mix.last_grams)
  }

  doughs_of(approved).map(dough => Mix.of(dough, approved))
}

fn doughs_of(approved: [Approved]) -> List<Dough> {
  claim every item in approved { result.has(item.product.dough) }
  claim every dough in result {
    any item in approved { dough == item.product.dough }
  }

  claim every i in 0..result.size {
    every j in 0..i { result[i] != result[j] }
  }

  var doughs = List<Dough>()
  for item in approved { doughs.push_unique(item.product.dough) }

  doughs
}

fn Mix.of(dough: Dough, approved: [Approved]) -> Mix {
  claim result.dough == dough and result.needed_grams == dough_for(approved, dough)
  claim (result.batches - 1) * dough.batch_grams
    < result.needed_grams
    <= (result.batches - 1) * dough.batch_grams + result.last_grams
  claim result.last_grams == last_batch_for(dough, result.needed_grams)
    and dough.can_mix(result.last_grams)

  needed_grams = approved.sum(item => if item.product.dough == dough { item.grams() } else { 0 })
  Mix {
    dough,
    needed_grams,
    batches: needed_grams.ceil_div(dough.batch_grams),
    last_grams: last_batch(dough, needed_grams),
  }
}

fn last_batch(dough: Dough, needed_grams: Size) -> BatchGrams {
  claim result == last_batch_for(dough, needed_grams)

  // The bakers don't run out, and the mixer can take it.
  claim result >= needed_grams % dough.batch_grams and dough.can_mix(result)

  // Half a kilo is never thrown away, unless the mixer can't take less.
  claim if dough.smallest_grams is some(smallest) and result > smallest {
    (result - needed_grams).floor_mod(dough.batch_grams) < 500
  }

  smallest = dough.smallest_grams else return dough.batch_grams
  remainder = needed_grams % dough.batch_grams
  if remainder == 0 { return dough.batch_grams }

  nearest = max((remainder + half_kilo / 2) / half_kilo * half_kilo, smallest)

  // The dough has to cover every piece, so it's never rounded to less than what remains.
  enough = if nearest >= remainder { nearest } else { remainder.round_up(half_kilo) }
  min(enough, dough.batch_grams)
}
