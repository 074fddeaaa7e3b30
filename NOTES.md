# Notes

## Rules that must always hold

1. A day that sold out never shows less demand than was sold.
2. A day when a shop was closed has no effect on any figure.
3. What the shops get, plus the customers' orders, plus the declared spares, is exactly the whole trays
   that are baked.
4. The dough that's mixed covers every approved product, customers' orders included. No batch is larger
   than batch_kg or smaller than smallest_kg.
5. A product doesn't reach the bakers until the owner has accepted its figure, if its usual order looks
   wrong, if it goes to a shop that hasn't had it in the last week, or if any open shop has a run, however
   large the others are.
6. Whatever the owner presses or decided earlier, any sheets that are written give every customer exactly
   what's due to them, and list nobody under two spellings of one name.
7. What the owner has decided isn't lost, and the sheets on disk never disagree with it.
8. Opening a date before today never changes or removes sheets that it already has, whatever the order
   book now says.
9. smallest_kg affects only the mixing, and never what waits, the trays or anyone's packing list.

## Other rules

These add to README.md, which also says what a run, the last week and two spellings of one name are.

### The records

- Only the eight weeks before the bake are used. Other rows of sales need only be well formed, but
  every row of closed.csv has to name a shop in shops.csv.
- A file's separator is the comma, semicolon, tab or bar that finds the most of its columns in its
  headings. No heading may be repeated.
- Ordinary spaces and tabs around a cell are dropped. What's inside a properly quoted cell of an unused
  column has no effect, so a row is skipped if all of its used cells are blank.
- A shop is closed if its hours or closed.csv say so, or if it sold nothing at all that day.
- A product with no row, or with none delivered, says nothing about that day's demand.
- Nothing left and no sellout time means that it sold out at closing. A time after closing also
  misses nothing.
- The program stops, naming the file and line, at a malformed or repeated row, an unknown name, more left
  than delivered, leftovers after a sellout, or a sellout before opening. So a retired product stays in
  products.csv until its sales are eight weeks old. A dough is checked even if no product uses it.
- A delivery is at most 100,000 pieces, a tray 10,000 pieces, a piece 100 kg and a batch 10,000 kg.
  A shop's hours can't run past midnight.

### The order book

- A weekday can be in either case.
- A row is repeated if another has the same when, customer and product. Rows dated before the bake need
  only be well formed.
- The program stops if pieces due in this bake are to be collected at a closed shop.
- An unknown name or a repeated row is reported first, then two spellings, and then a closed shop.
- A row of 0 isn't an order: it makes no list, no Customers row and no Ordered column.
- Customers' lists go by place, in the shops' order with the bakehouse last, and then by the customer's
  first row in the book, even if that row is past, cancelled or for another day. `o` has the same order.

### The estimates

- Missed sales are the time that the shelf was empty, at that shop's pace for that product on the same
  weekday when it lasted, or failing that on any day when it lasted. If it never lasted, the day's
  own pace is used, up to as much again as was sold. The same goes if the day's whole opening hours,
  at that first pace, come to less than half of what it sold.
- Tomorrow is taken to be like any one of the past days on the same weekday. A product or a shop
  that hasn't had that weekday yet goes by its other days, if any of the shop's last three had a
  delivery of it.
- A shop's usual order is the middle of its last three on that weekday, or the latest if there are
  fewer. If all three were nothing, none is suggested.
- Every figure is the fewest whole trays that hold the shops' quantities and the customers' orders.
- Spares count as waste. Pieces for a customer, or for a shop with nothing to go on, count as neither
  waste nor shortage, and a customer's are never a shop's stock.
- The suggestion has the least waste plus twice the shortage.
- An extra tray goes where it's likeliest to sell, and a dropped one comes from where it's least
  likely to. Either also sends out any spares that might sell. Shops with nothing to go on lose only
  what the remaining trays can't hold.

### Why a product waits

A product that waits starts at the suggestion. Its card gives the first of these reasons that applies, and
names the first shop that it applies to.

1. There's little to go on: no shop has had it, a figure comes from other weekdays, or an open shop has no
   records. The first of those doesn't apply to a product with a standing order above nothing on any
   weekday, even one that's cancelled for this bake.
2. It has stopped or come back at an open shop.
   - For one that has stopped, the card gives the date that the shop last had any, or where its records
     end if it sold nothing at all in the last week. A product that waits anyway also counts as stopped
     wherever the suggestion sends some to a shop that had none in the last week.
   - It's back if the shop's usual order is nothing, though it had some on its latest open day in the last
     week, and had fewer days with a delivery in the fourteen dates before that week than in it.
3. A shop has a run. The card says whether it wanted more or less, and on how many of that weekday.
4. The usual order is too small, too large or badly shared. That is, the suggestion beats it by at least
   half a tray, and by at least a twentieth of the usual bake as it would be without customers.

### The last batch

- It's full if the need is exactly whole batches.
- Otherwise, for a dough with a smallest_kg, it's the remainder to the nearest half kilo, with halfway
  going up, but at least smallest_kg and at most batch_kg. If that's less than the remainder, it's the
  next half kilo above the remainder, or a full batch if that's less. With a smallest_kg of 2.2, a
  remainder of 2.1 kg is mixed as 2.2 kg, and one of 2.21 kg as 2.5 kg.

### The evening

- A shop that's closed on the day of the bake gets nothing. If all are, the saved figures are left alone,
  and customers get their orders even of a product that no shop has had.
- A key that would send a shop over a billion pieces does nothing.
- Figures that the owner has touched are kept, in orders/DATE.json. The rest are worked out again at
  each start, and the sheets are rewritten if they come out differently, unless the day has been baked.
- Whether a day has been baked goes by the local date when the program starts, so a window that was opened
  earlier can go on changing it. An unknown time zone stops the program, even with `--date`.
- A kept figure has to be accepted again if its tray size, the open shops or its ordered total have
  changed. The shops keep their quantities, and the card says what has changed, in place of any other
  reason. It stays saved as it was until the owner touches it, so undoing that change brings it back. A
  figure that was saved with no ordered total counts as having had no orders.
- A kept figure whose product has been renamed or removed stays saved but isn't used, and the program
  says so. Under its new name, the product starts afresh.
- The sheets' file is removed whenever a product goes back to waiting.
- If the day's files are changed or removed while it's open, they're written again at the next key.
- A save that fails is shown and tried again. If it still fails at the end, any sheets are printed
  to the terminal, and the exit code is 1. With no queue, that happens at the first failure.
- Only one copy can have a folder open, though others may print a day that has been baked.
- `--sample` refuses a folder that has anything in it.
