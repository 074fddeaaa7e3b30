# Tomorrow's Bake

Tomorrow's Bake helps the owner of a bakery with several shops decide, each evening, how much of everything
to make. It reads past deliveries, leftovers and sellout times, allows for the sales that were lost after
selling out, and shows the products whose usual order looks wrong. You accept or nudge each figure. It then
writes the sheets for the bakers, with the dough to mix, the trays to bake, and a packing list for each shop
and each customer.

## An example

In a terminal of at least 80 columns and 24 rows, build the program and open an invented bakery. `--sample`
writes that bakery's files, and needs a folder that's new or empty. `--date` fixes the day of the bake, so
you'll see these same figures on any day.

    stet build
    tmp/main tmp/demo --sample --date 2027-01-08

The queue is on the left, with each product's trays. On the right is the card for the chosen product. Waste
is the pieces likely to be left over, and Short is the sales likely to be missed.

     Bake for Friday 8 January 2027                    1 Queue  2 Mixing  3 Packing
    ╭ 6 to decide ─────────────╮╭ Seeded loaf, 6 to a tray ────────────────────────╮
    │? Seeded loaf       8→10  ││ The usual order looks too small.                 │
    │? Brioche            9→5  ││ Shops sold out 31 of 31 times on Fridays.        │
    │? Crusty roll      15→12  ││                                                  │
    │? Croissant        20→23  ││                       Trays Pieces  Waste  Short │
    │? Cinnamon bun        10  ││ One tray less             9     54    0.3    4.3 │
    │? Country loaf     16→17  ││ ▸ As suggested           10     60    3.2    1.3 │
    │  Baguette            22  ││ One tray more            11     66    8.1    0.1 │
    │  Pain au chocolat    12  ││ Usual order               8     48    2.0   12.1 │
    │  Apple danish         6  ││                                                  │
    │  Teacake              6  ││ Shop                  Usual   Send  Waste  Short │
    │                          ││ Customers                 6      6               │
    │                          ││ High Street              13     17    0.8    0.0 │
    │                          ││ Station                  11     15    1.3    0.5 │
    │                          ││ Harbour                   9     13    0.9    0.3 │
    │                          ││ Old Mill                  7      9    0.4    0.5 │
    │                          ││ Spares                    2      0    0.0        │
    │                          ││                                                  │
    │                          ││                                                  │
    ╰──────────────────────────╯╰──────────────────────────────────────────────────╯
     Enter accept  ← → tray less, more  Tab next shop  - + piece less, more
     ↑ ↓ product  u usual  s suggested  h history  o orders  q quit
     No sheets yet, with 6 products to decide.

Press Enter six times to accept the six suggestions, and then `q` to quit. The sheets are now ready to print.

    cat tmp/demo/orders/2027-01-08.txt

They begin like this, and go on to the packing lists and the spares.

    Bake for Friday 8 January 2027

    MIXING
    Dough      Batches    Batch     Last       Mix     Needed     Over
    White            5  25.0 kg   5.0 kg  105.0 kg  100.04 kg  4.96 kg
    Sourdough        7  20.0 kg  20.0 kg  140.0 kg   139.8 kg   0.2 kg
    Laminated        6   7.5 kg   6.0 kg   43.5 kg   43.26 kg  0.24 kg
    Sweet            4  10.0 kg   3.5 kg   33.5 kg   33.18 kg  0.32 kg

    BAKING
    Product           Trays  Pieces  To shops  Ordered  Spares     Dough
    Baguette             22     220       198       20       2   77.0 kg
    Crusty roll          12     288       288        0       0  23.04 kg
    Country loaf         17     102       102        0       0   91.8 kg
    Seeded loaf          10      60        54        6       0   48.0 kg
    Croissant            23     276       228       48       0  23.46 kg
    Pain au chocolat     12     144       141        0       3  12.96 kg
    Apple danish          6      72        70        0       2   6.84 kg
    Cinnamon bun         10     120       120        0       0   13.2 kg
    Brioche               5      30        30        0       0   13.5 kg
    Teacake               6      72        69        0       3   6.48 kg

## The files that you prepare

Keep your bakery's records in one folder, as UTF-8 CSV files with a row of headings. You can copy their
layout from the example's.

| File | Columns | Example row |
|-|-|-|
| sales.csv | date, shop, product, delivered, left, sold_out | `2027-01-06,Harbour,Croissant,42,0,14:30` |
| shops.csv | shop, mon, tue, wed, thu, fri, sat, sun | `Harbour,08:00-17:00,…,closed` |
| products.csv | product, dough, grams, per_tray | `Croissant,Laminated,85,12` |
| doughs.csv | dough, batch_kg, and smallest_kg if needed | `Laminated,7.5,2.5` |
| closed.csv, if needed | date, shop | `2026-12-25,Harbour` |
| customers.csv, if needed | when, customer, product, quantity, shop | `fri,Cafe,Baguette,10,Harbour` |

sales.csv has a row for each day, shop and product. Leave `sold_out` blank if the stock lasted.

`grams` is the dough in one piece. `smallest_kg` is the least of a dough that can be mixed, which has to be
above 0 and at most `batch_kg`. Leave it blank, or leave the column out, to mix only whole batches. Write a
fraction with a point, and don't mark thousands.

customers.csv is the order book. `when` is a date, or `mon` to `sun` for a standing order. `quantity` is 0 to
100,000 pieces. `shop` is where it's collected, or blank for the bakehouse. On its date, a dated row replaces
that customer's standing order for that product, place included, and 0 cancels it. Don't enter these pieces
in sales.csv.

## Each evening

Add the day's rows to sales.csv, and run `tmp/main FOLDER`. Without `--date`, it opens tomorrow's bake, or
today's if it's before 04:00 local time.

| Key | What it does |
|-|-|
| Enter | Accepts the figure, and goes to the next that waits |
| ← → | Bakes one tray less or more, but never fewer than the customers' orders need |
| Tab, then - + | Chooses a shop, and sends it one piece less or more |
| u, s | Goes back to the usual order, or to the suggestion |
| h | Shows the past days behind the chosen shop's figure. PgUp and PgDn scroll them |
| o | Shows each customer's order for the product. ↑ and ↓ scroll them |
| ↑ ↓ | Goes to another product, including those that look right |
| 1 2 3 | Shows the queue, the mixing totals or the packing lists |
| q | Quits |

A product is marked `?` if it's in doubt, `*` if you've set a figure that still has to be accepted, and `✓`
once it's accepted. An unmarked one goes ahead as usual. Every change is saved at once. When nothing waits,
the sheets are in `orders/DATE.txt`, in the bakery's folder.

A date before today that has sheets has been baked. Opening it prints them as they are, and changes no file.

## The finer rules

NOTES.md has the rest of the rules, including how the figures are worked out.

**Stopped products.** A product waits if a shop usually gets it but had none in the last week, meaning the
seven dates before the bake. It also waits if it's back at a shop whose usual order is nothing, as with a
launch after a trial.

**Runs.** A product waits if any open shop has a run. For a Friday bake, that means that on its latest two or
more Friday deliveries, the shop wanted more each time, or less each time, by at least 5 pieces and a third of
its usual order, which has to be above nothing. The run goes back as far as that holds, and a closed day or
one with no delivery neither counts nor ends it. That shop's waste, shortage, suggestion and past days then
go by the run alone.

**Customers' orders.** Every figure includes them, and the card's Customers row has their total. Keys change
only the shops' quantities. If every shop is closed, there's no queue, and the sheets have just the orders
that are due.

**Two spellings of one name.** These are customers' names that differ only in capitals, in the kind or number
of spaces between or around words, or in how an accent is encoded. Capitals go by Unicode's default rules, so
ß counts as ss. If two rows that are dated for the bake or stand on its weekday spell one name differently,
the program stops and names both lines, whatever their products and quantities.

**The Last column.** A dough with a `smallest_kg` is mixed in full batches, and then a last one for what
remains. MIXING has a Last column only if some dough that's mixed has a last batch that's less than full.
Batches and Mix include the last batch.

## What's proved and what's only tested

`stet prove --thorough` checks the proofs, and `stet test --thorough --scripts` runs the tests. A proof covers
every input, provided that the program doesn't crash on it. The proofs start from your files as the program
has read them, and end at the cells of the sheets' tables and the calls that save them.

Each of the rules that must always hold is proved, as far as this list says. NOTES.md gives them in full,
under the same numbers.

1. **A sold-out day never shows less demand than was sold.** The sales that are added to it are proved to
   follow NOTES.md too.
2. **Closed days are ignored.** A shop's history is exactly its own rows for the days of the last eight weeks
   when it was open and sold something. That a closed day's rows change nothing else is only tested.
3. **The shops' quantities, the customers' orders and the spares add up to the whole trays baked.** Each open
   shop's packing list has the quantities that were approved for it.
4. **The dough covers every approved product,** in the fewest batches, with none over `batch_kg` or under
   `smallest_kg`. The weights under Over, and under Dough in BAKING, are only tested.
5. **No sheets are written until you've accepted each product that's in doubt or that you've changed.** A
   product is always in doubt if an open shop has a run, or would be sent it after a week without any. Finding
   the usual order, which a run is measured against, is only tested. So is judging that it's too small, too
   large or badly shared, or that a product has come back.
6. **Every customer gets exactly what's due, under one spelling.** Which spellings count as one name is only
   tested.
7. **Your decisions aren't lost, and the sheets agree with them.** Saved figures read back the same, and a
   save removes the old sheets first and writes the new ones last. It's only tested that every key is saved, that
   an evening resumes from those files, and that the sheets go when there's no shop or customer to bake for.
   So is what a kill, a crash, a power cut, a failing disk or a second copy does.
8. **A baked day's sheets never change.** A date before today is opened for changes only after it was found
   to have no sheets. Looking for them, and knowing what today is, are only tested.
9. **`smallest_kg` has no say in the usual order, the suggestion or what starts out in doubt.** That it also
   leaves the keys, the saved figures and the packing lists alone is only tested.

Finding your files, reading them and refusing their mistakes are only tested. So are the waste, the shortage
and the suggestion, which are compared with plain models on small generated cases. The screen, the keys, most
of the choice of a card's reason and the layout of the printed sheets are only tested too. The estimates have
been tried only on invented sales.

## Limits

- A product that has stopped is baked as usual for up to a week, unless you take it off yourself.
- A holiday fortnight can make a run, so that the suggestion follows the holiday. `u` restores the usual
  order.
- The pace is taken to be even through the day, which overstates what was missed of a morning seller.
- A missed sale counts as two wasted pieces, for every product.
- A shop's usual order comes from deliveries. Only customers have standing orders.
- The present opening hours apply to past days too, so changing them changes the estimates. If a shop
  now opens later, an old sellout before that hour stops the program until you alter its row.
- A shop that hasn't opened on Fridays for weeks goes by its old Fridays, even a single one, unasked.
- Dough that's left over isn't counted as waste.
- An accepted figure stays accepted when you correct the sales.

Some slips in the files aren't noticed:

- Hand-typed ditto marks (`"`) on two rows make one long cell, which silently swallows the second row and
  any between. Those that a spreadsheet saves are safe.
- Any other slip in a customer's name makes a second customer, such as a missing accent, an invisible
  character or a Turkish İ for i. A 0 that cancels nothing isn't pointed out, and nor is a wrong year.
- A misnamed optional file or column, such as `Customers.csv` or `smallest kg`, counts as absent. So does a
  broken link.

Sheets can be out of date without a warning:

- The records are read only at the start. After editing them, open the program again, for each day whose
  sheets you've written ahead.
- If the program stops at a mistake in a file, the earlier sheets stay.
- You aren't told to print changed sheets again if you quit while they were withdrawn, or if every shop is
  closed. With every shop closed, they're also removed without a word once no orders are due.

Ten years of four shops and 60 products open in about a second, in 200 MB. With an order book of 750,000 rows
as well, that's about two seconds.
