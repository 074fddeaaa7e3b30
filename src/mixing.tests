import ./helpers { bun, loaf, white }

fn order(product: Product, quantity: Size) -> Order {
  Order { product, bake: Bake.of(product.per_tray, [quantity]) }
}

test "products share their dough's batches" {
  expect mixes([order(bun, 20), order(loaf, 8)])
    == [Mix { dough: white, needed_grams: 9200, batches: 1 }]
}

test "spares need dough too" {
  expect mixes([order(loaf, 9)]) == [Mix { dough: white, needed_grams: 10_800, batches: 2 }]
}

test "so do customers' orders" {
  expect mixes([Order { product: loaf, bake: Bake.of(4, [8], ordered: 3) }])
    == [Mix { dough: white, needed_grams: 10_800, batches: 2 }]
}

test "an exact fit takes no extra batch, and nothing takes none" {
  expect mixes([order(bun, 100)])[0].batches == 1
  expect mixes([order(bun, 0)])[0].batches == 0
}

test "each dough is counted by itself" {
  rye = Dough { name: "Rye", batch_grams: 3000 }
  orders = [order(bun, 10), order(Product { ..loaf, dough: rye }, 4), order(loaf, 4)]
  expect mixes(orders).map(mix => (mix.dough.name, mix.grams()))
    == [("White", 10_000), ("Rye", 6000)]
}
