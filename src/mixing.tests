import ./helpers { bun, loaf, white }

fn approved(product: Product, quantity: Size) -> Approved {
  Approved { product, bake: Bake.of(product.per_tray, [quantity]) }
}

test "products share their dough's batches" {
  expect mixes([approved(bun, 20), approved(loaf, 8)])
    == [Mix { dough: white, needed_grams: 9200, batches: 1, last_grams: 10_000 }]
}

test "spares need dough too" {
  expect mixes([approved(loaf, 9)])
    == [Mix { dough: white, needed_grams: 10_800, batches: 2, last_grams: 10_000 }]
}

test "so do customers' orders" {
  expect mixes([Approved { product: loaf, bake: Bake.of(4, [8], ordered: 3) }])
    == [Mix { dough: white, needed_grams: 10_800, batches: 2, last_grams: 10_000 }]
}

test "an exact fit takes no extra batch, and nothing takes none" {
  expect mixes([approved(bun, 100)])[0].batches == 1
  expect mixes([approved(bun, 0)])[0].batches == 0
}

test "each dough is counted by itself" {
  rye = Dough { name: "Rye", batch_grams: 3000 }
  items = [approved(bun, 10), approved(Product { ..loaf, dough: rye }, 4), approved(loaf, 4)]
  expect mixes(items).map(mix => (mix.dough.name, mix.grams()))
    == [("White", 10_000), ("Rye", 6000)]
}

// Returns how many batches there are, the last one's weight and their total.
fn mixed(
  needed: Size,
  batch: BatchGrams = 10_000,
  smallest: BatchGrams? = 3000,
) -> (Int, Int, Int) {
  dough = Dough { ..white, batch_grams: batch, smallest_grams: smallest }
  mix = mixes([approved(Product { ..bun, dough, grams: 1, per_tray: 1 }, needed)])[0]
  (mix.batches, mix.last_grams, mix.grams())
}

test "the last batch is the remainder to the nearest half kilo, with halfway going up" {
  expect mixed(each(14_250, 14_400, 14_500)) == (2, 4500, 14_500)
  expect mixed(14_400, batch: 10_150) == (2, 4500, 14_650)
}

test "the last batch is at least the smallest, and at most a full one" {
  expect mixed(each(10_001, 12_000)) == (2, 3000, 13_000)
  expect mixed(each(12_000, 12_100, 12_200), smallest: 2200) == (2, 2200, 12_200)
  expect mixed(14_760, batch: 7400) == (2, 7400, 14_800)
}

test "where the nearest half kilo would be too little, the last batch is the next one up" {
  expect mixed(each(14_001, 14_249)) == (2, 4500, 14_500)
  expect mixed(12_201, smallest: 2200) == (2, 2500, 12_500)
  expect mixed(10_100, batch: 10_150) == (1, 10_150, 10_150)
}

test "batches are full if the need is whole batches, or there's no smaller batch" {
  expect mixed(14_200, batch: 7100) == (2, 7100, 14_200)
  expect mixed(12_000, smallest: each(none, 10_000)) == (2, 10_000, 20_000)
  expect mixed(0) == (0, 10_000, 0)
}
