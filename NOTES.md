# Notes

## Rules that must always hold

1. A day that sold out never shows less demand than was sold.
2. A day when a shop was closed has no effect on any figure.
3. What the shops get, plus the customers' orders, plus the declared spares, is exactly the whole trays
   that are baked.
4. The dough that's ordered covers every approved product, customers' orders included. A last batch is
   never short.
5. An order that looks wrong doesn't reach the bakers until I've accepted a figure for it.
6. What I've decided isn't lost, and the sheets on disk never disagree with it.
7. No shop is sent a product that it hasn't had in the last week, unless I've accepted that figure.
8. Opening a date before today never changes or removes sheets that it already has, whatever the order
   book now says.
9. Whatever I press or decided earlier, any sheets that are written give every customer exactly what's
   due to them.
10. No batch is larger than batch_kg or smaller than smallest_kg.
11. The queue, the trays and everyone's packing lists are the same with or without smallest_kg.
12. No product goes ahead unasked while an open shop has a run, however large the other shops are.
13. No new sheets list two customers whose names differ only in capitals, in the kind or number of spaces
    between or around words, or in how an accent is encoded.

## Other rules

### The records

- Only the eight weeks before the bake are used. Other rows of sales need only be well formed, but
  every row of closed.csv has to name a shop in shops.csv.
- In any file, what's inside a properly quoted cell of an unused column has no effect. So a row is skipped
  if all of its used cells are blank. The whole file must still be UTF-8, with no heading repeated.
- A file's separator is the comma, semicolon, tab or bar that finds the most of its columns in its headings.
- A shop is closed if its hours or closed.csv say so, or if it sold nothing at all that day.
- A product with no row, or with none delivered, says nothing about that day's demand.
- Nothing left and no sellout time means that it sold out at closing. A time after closing also
  misses nothing.
- The program stops, naming the file and line, at an unknown name, a repeated row, more left than
  delivered, leftovers after a sellout, or a sellout before opening. So a retired product stays in
  products.csv until its sales are eight weeks old.
- A delivery is at most 100,000 pieces, a tray 10,000 pieces, a piece 100 kg and a batch 10,000 kg.
  A shop's hours can't run past midnight. A key that would send a shop over a billion does nothing.

### The order book

- On its date, a dated row replaces that customer's standing order for that product, place included.
- The program stops, naming the file and line, at a malformed row, an unknown product or shop, or a
  repeat of the same when, customer and product. Rows dated before the bake need only be well formed.
- It also stops if pieces due in this bake are to be collected at a closed shop. As with any mistake in
  the records, sheets that were written earlier stay as they are until it's corrected.
- It stops too, naming the file and both lines, if two customers' names differ only as in rule 13, in rows
  that are dated for the bake or stand on its weekday, whatever their product or quantity. Capitals go by
  Unicode's default rules, so ß counts as ss, and Turkish İ doesn't count as i.
- A weekday can be in either case. Ordinary spaces and tabs around any cell are dropped as it's read, so
  they don't make a second spelling.
- A row of 0 isn't an order: it makes no list, no Customers row and no Ordered column.
- Customers' lists go by place, in the shops' order with the bakehouse last, and then by the customer's
  first row in the book, even if that row is past, cancelled or for another day. `o` has the same order.

### The estimates

- Missed sales are the time that the shelf was empty, at that shop's pace for that product on the same
  weekday when it lasted, or failing that on any day when it lasted. If it never lasted, the day's
  own pace is used, up to as much again as was sold. The same goes if the day's whole opening hours,
  at that first pace, come to less than half of what it sold.
- Tomorrow is taken to be like any one of the past days on the same weekday. A product or a shop
  that hasn't had that weekday yet goes by its other days, if any of the shop's last three had a
  delivery of it.
- A shop's usual order is the middle of its last three on that weekday, or the latest if there are
  fewer. If all three were nothing, none is suggested.
- A shop's delivery on that weekday is "far off" if its demand differs from the usual order by at least
  5 pieces, and by at least a third of that order. An open shop with a usual order above nothing has a
  "run" if its latest two or more are all far off in the same direction. The run goes back as far as
  that holds, within the eight weeks. A closed day, or one with no delivery, neither counts nor ends it.
- A product with a run waits. That shop's waste, shortage, suggestion and past days go by the run alone.
  Its usual order, and the pace behind each day's demand, are worked out as for any shop. The card says
  whether it wanted more or less, and on how many of that weekday.
- Spares count as waste. Pieces for a shop with nothing to go on count as neither waste nor shortage.
- Every figure is the fewest whole trays that hold the shops' quantities and the customers' orders.
  Customers' pieces are never waste, shortage or a shop's stock, and no key changes them.
- The suggestion has the least waste plus twice the shortage. The usual order is in doubt if the
  suggestion beats it by at least half a tray, and by at least a twentieth of the usual bake as it
  would be without customers.
- A product is also in doubt if no shop has had it, if a figure comes from other weekdays, or if an
  open shop has no records. The first of those doesn't apply to a product with a standing order above
  nothing on any weekday, even one that's cancelled for this bake.
- "The last week" is the seven dates before the bake. A product waits if an open shop's usual order is
  above nothing, but it had none in the last week. The card gives the date that it last had any, or
  where its records end if it sold nothing at all that week.
- A product waits as back if an open shop's usual order is nothing, though it had some on its latest
  open day in the last week, and had fewer days with a delivery in the fourteen dates before that week
  than in it.
- A card gives one reason, and names the first shop that it applies to. Having little to go on comes
  first, then having stopped or come back, then a run, and then being too small, too large or badly
  shared. Whatever the reason, the figure starts at the suggestion.
- If a product's usual order is in doubt, and its suggestion sends some to a shop that had none in the last
  week, it counts as stopped there when the card's reason is chosen. That changes no figure, and makes
  nothing else wait.
- An extra tray goes where it's likeliest to sell, and a dropped one comes from where it's least
  likely to. Either also sends out any spares that might sell. Shops with nothing to go on lose only
  what the remaining trays can't hold.

### The mixing

- Every batch but the last is full. So is the last, if the dough has no smallest_kg or the need is
  exactly whole batches.
- Otherwise the last is the remainder to the nearest half kilo, with halfway going up, but at least
  smallest_kg and at most batch_kg. If that's less than the remainder, it's the next half kilo above the
  remainder, or a full batch if that's less. With a smallest_kg of 2.2, a remainder of 2.1 kg is mixed
  as 2.2 kg, and one of 2.21 kg as 2.5 kg.
- MIXING has a Last column only if some dough that's mixed has a last batch that's less than full.
- The program stops, naming the file and line, at a smallest_kg that isn't above 0 and at most batch_kg,
  even if no product uses that dough.
- Changing smallest_kg makes nothing wait again. The sheets follow it at the next start, unless the
  day has been baked.

### The evening

- A shop that's closed tomorrow gets nothing. If all are, there's no queue, and the saved figures
  are left alone. The sheets then have just the customers' orders, even of a product that no shop has
  had. If none are due, there are no sheets.
- Figures that the owner has touched are kept, in orders/DATE.json. The rest are worked out again at
  each start, and the sheets are rewritten if they come out differently, unless the day has been baked.
- A day has been baked if it has sheets and is before the local date when the program starts. A window
  that was opened earlier can go on changing it. An unknown time zone stops the program, even with
  `--date`.
- A kept figure has to be accepted again if its tray size, the open shops or its ordered total have
  changed. The shops keep their quantities, and the card says what has changed. It stays saved as it
  was until she touches it, so undoing that change brings it back. A figure that was saved with no
  ordered total counts as having had no orders.
- A kept figure whose product has been renamed or removed stays saved but isn't used, and the program
  says so. Under its new name, the product starts afresh.
- The sheets' file is removed whenever a product goes back to waiting.
- If the day's files are changed or removed while it's open, they're written again at the next key.
- A save that fails is shown and tried again. If it still fails at the end, any sheets are printed
  to the terminal, and the exit code is 1. With no queue, that happens at the first failure.
- Only one copy can have a folder open, though others may print a day that has been baked.
- `--sample` refuses a folder that has anything in it.
