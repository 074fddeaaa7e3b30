# Tomorrow's Bake

An evening approval queue for a bakery with several shops. It reads past deliveries, leftovers and
sellout times, allows for the sales that were lost after selling out, and shows the products whose
usual order looks wrong. You accept or nudge each figure, and get the mixing totals for each dough
and a packing list for each shop. Customers' orders share the shops' trays, and get lists of their own.

    ╭ 6 to decide ─────────────╮╭ Seeded loaf, 6 to a tray ────────────────────────╮
    │? Seeded loaf       8→10  ││ The usual order looks too small.                 │
    │? Brioche            9→5  ││ Shops sold out 31 of 31 times on Fridays.        │
    │? Crusty roll      15→12  ││                                                  │
    │? Croissant        20→23  ││                       Trays Pieces  Waste  Short │
    │? Cinnamon bun        10  ││ One tray less             9     54    0.3    4.3 │
    │? Country loaf     16→17  ││ ▸ As suggested           10     60    3.2    1.3 │
    │  Baguette            22  ││ One tray more            11     66    8.1    0.1 │
    │  Pain au chocolat    12  ││ Usual order               8     48    2.0   12.1 │

Waste is the pieces likely to be left over, and Short is the sales likely to be missed.

## Running it

    stet build                        # writes tmp/main
    tmp/main tmp/demo --sample        # invents a bakery in a new folder, and opens it
    tmp/main tmp/demo                 # any evening
    tmp/main tmp/demo --date 2027-01-11

Without `--date`, it opens tomorrow's bake, or today's if it's before 04:00 local time. A date before
today that has sheets has been baked, so they're printed as they are, and no file is changed.

| Key | What it does |
|-|-|
| Enter | Accepts the figure, and goes to the next that waits |
| ← → | One tray less or more, but never fewer than the customers' orders need |
| Tab, then - + | Chooses a shop, and sends it one piece less or more |
| u, s | Goes back to the usual order, or to the suggestion |
| h | Shows the past days behind the chosen shop's figure. PgUp and PgDn scroll them |
| o | Shows each customer's order for the product. ↑ and ↓ scroll them |
| ↑ ↓ | Another product, including those that look right |
| 1 2 3 | The queue, the mixing totals, the packing lists |
| q | Quits |

A product is marked `?` if it's in doubt, `*` if you've changed it but not accepted it, and `✓` once
it's accepted. An unmarked one goes ahead as usual. Every change is saved at once. When nothing
waits, the sheets to print are in `orders/DATE.txt`, in the bakery's folder. The screen is laid out
for at least 80 columns and 24 rows.

A product also waits if a shop usually gets it but had none in the last week, meaning the seven dates
before the bake, or if it's back at a shop whose usual order is nothing, as with a launch after a trial. The card names the
shop.

It waits, too, if any one shop has a run. For a Friday bake, that means that on its latest two or more
Friday deliveries, it wanted more each time, or less each time, by at least 5 pieces and a third of its
usual order, which has to be above nothing. The run goes back as far as that holds, and a closed day or one
with no delivery neither counts nor ends it. That shop's waste, shortage, suggestion and past days then go
by the run alone.

Every figure includes the customers' orders, whose total is in the card's Customers row. Keys change
only the shops' quantities. If that total changes after you've set a figure, the product waits again.
If every shop is closed but orders are due, the sheets are written for those alone, with no queue.

A dough with a `smallest_kg` is mixed in full batches, and then a last one for what remains. That goes
in half kilos, between `smallest_kg` and `batch_kg`, and is never rounded to less than is needed. If any
last batch is less than full, MIXING has a Last column. Batches and Mix include the last batch.

    MIXING
    Dough  Batches    Batch    Last      Mix   Needed    Over
    White        2  10.0 kg  4.5 kg  14.5 kg  14.4 kg  0.1 kg

## Limits

- A product that has stopped is baked as usual for up to a week, unless you take it off yourself.
- A holiday fortnight can make a run, so that the suggestion follows the holiday. `u` restores the usual
  order.
- The pace is taken to be even through the day, which overstates what was missed of a morning seller.
- A missed sale counts as two wasted pieces, for every product.
- A shop's usual order comes from deliveries. Only customers have standing orders.
- The present opening hours apply to past days too, so changing them changes the estimates. If a shop
  now opens later, an old sellout before that hour stops the program until you alter its row.
- A shop that hasn't opened on Fridays for weeks goes by its old Fridays, even a single one, unasked.
- Dough that's left over isn't counted as waste.
- An accepted figure stays accepted when you correct the sales.

Some slips in the files aren't noticed:

- Hand-typed ditto marks (`"`) on two rows make one long cell, which silently swallows the second row and
  any between. Those that a spreadsheet saves are safe.
- Any other slip in a customer's name makes a second customer, such as a missing accent, an invisible
  character or a Turkish İ for i. A 0 that cancels nothing isn't pointed out, and nor is a wrong year.
- A misnamed optional file or column, such as `Customers.csv` or `smallest kg`, counts as absent. So does a
  broken link.

Sheets can be out of date without a warning:

- The records are read only at the start. After editing them, open the program again, for each day whose
  sheets you've written ahead.
- If the program stops at a mistake in a file, the earlier sheets stay.
- You aren't told to print changed sheets again if you quit while they were withdrawn, or if every shop is
  closed. With every shop closed, they're also removed without a word once no orders are due.

## The bakery's folder

The files are UTF-8 CSV with a row of headings. `--sample` writes a set to copy from.

| File | Columns | Example row |
|-|-|-|
| sales.csv | date, shop, product, delivered, left, sold_out | `2027-01-06,Harbour,Croissant,42,0,14:30` |
| shops.csv | shop, mon, tue, wed, thu, fri, sat, sun | `Harbour,08:00-17:00,…,closed` |
| products.csv | product, dough, grams, per_tray | `Croissant,Laminated,85,12` |
| doughs.csv | dough, batch_kg, and smallest_kg if needed | `Laminated,7.5,2.5` |
| closed.csv, if needed | date, shop | `2026-12-25,Harbour` |
| customers.csv, if needed | when, customer, product, quantity, shop | `fri,Cafe,Baguette,10,Harbour` |

Leave `sold_out` blank if the stock lasted. `grams` is the dough in one piece. Write a fraction with
a point, and don't mark thousands. NOTES.md says how the figures are worked out.

`smallest_kg` is the least of that dough that can be mixed: above 0, and at most `batch_kg`. Leave it
blank, or leave the column out, to mix only whole batches.

customers.csv is the order book. `when` is a date, or `mon` to `sun` for a standing order. `quantity`
is 0 to 100,000 pieces. `shop` is where it's collected, or blank for the bakehouse. On its date, a
dated row replaces that customer's standing order for that product, and 0 cancels it. Don't enter
these pieces in sales.csv.

Two names are spellings of one name if they differ only in capitals, in the kind or number of spaces between
or around words, or in how an accent is encoded. Capitals go by Unicode's default rules, so ß counts as ss.
If two rows that are dated for the bake or stand on its weekday spell one name differently, the program stops
and names both lines, whatever their products and quantities.

## What's proved and what's tested

The proofs cover every input, but only runs that don't panic. They start from your files as the program
has read them. That reading is only tested: the CSV text, its times and dates, which files are refused,
and that the shops' hours and closed days, the products and the doughs' weights are the ones you wrote.
Each area says where else its proofs stop.

**The records**

- Proved: a shop's history is exactly what its own rows say about the last eight weeks, for the days
  when it was open and sold something. No such day or delivery is dropped or repeated, and no closed
  day is in it.
- Only tested: that rows for closed days change nothing in the whole plan, on generated rows.

**The order book**

- Proved: each customer and place has one list, with exactly the rows that are due: those dated for
  the bake, and that weekday's standing orders that no dated row replaces. None is at a closed shop.
- Proved: no two lists are for different spellings of what the program takes to be one name.
- Only tested: which spellings it takes to be one name, and that a book isn't refused for any others.
- Only tested: finding customers.csv, the order of the lists, and which products count as wholesale,
  meaning that they have a standing order. The last two are compared with a plain model.

**The estimates**

- Proved: no day's demand is less than what it sold, and nothing is added to a day that lasted. What's
  added to a sellout is the empty time at the pace that NOTES.md gives, to the nearest piece. However
  slow the other days were, a whole day at that pace would sell at least half of what this day did.
- Proved: if a shop had a product on any of its last three open Fridays, its Friday forecast uses every
  Friday delivery of the eight weeks, once each. If they end in a run, it uses only the latest ones, all
  of which are in the run. Other days stand in only if there was no Friday delivery. The same goes for
  each weekday.
- Only tested: that the forecast has the whole of a run.
- Only tested: whether other days do stand in, or the shop is taken not to stock the product that day.
- Only tested: the usual order, the waste and shortage, the suggestion, and whether an order looks
  wrong. They're compared with plain models on small generated cases, trying every possible bake.

**The queue**

- Proved: there's exactly one line for each product, all evening. Each has one quantity for each open
  shop, in the shops' order, and none for a closed one.
- Proved: the shops' quantities plus the customers' orders plus the spares equal the whole trays, with
  less than a tray of spares. A tray more or less changes the bake by exactly one tray, down to the
  fewest that hold the orders. No key or saved figure changes the customers' total.
- Proved: no sheets are written until every product is accepted, or is an untouched usual order that
  isn't in doubt. A figure that's nudged has to be accepted again, and accepting one product accepts no
  other.
- Proved: a product waits if an open shop has no recent sales of anything, or has a figure that comes
  from other weekdays. So does one that no shop has had, unless it's wholesale or every shop is closed.
- Proved: a product never goes ahead unasked if any open shop has a run, whatever the others get. The
  usual order that the run is measured against is only tested.
- Proved: no shop is sent a product that it hasn't had in the last week, unless you've accepted that
  product's figure.
- Proved: while the suggestion sends some to such a shop, a product's reason for waiting is never a run,
  or being too small, too large or badly shared.
- Proved: a product's dough, `smallest_kg` included, has no say in its usual order, its suggestion or
  whether it starts out in doubt.
- Only tested: that `smallest_kg` also leaves the keys, the saved figures and the packing lists alone.
- Only tested: that a product that has come back waits, and otherwise which reason, shop and date a card
  gives. Also the screen and the keys, including that the card shows the figure that Enter accepts.

**The sheets**

- Proved: in the sheets' tables, each open shop has one packing list with the quantities approved for
  it, and each customer has one for each place with exactly what's due there. All of those plus the
  spares equal the trays shown. Nothing is listed twice.
- Proved: each dough shows the fewest batches that cover all the pieces made from it, spares included.
  Its Batch, Last, Mix and Needed weights are exact, and Mix is never less than Needed.
- Proved: the last batch is the weight that NOTES.md gives, and no batch is over `batch_kg` or under
  `smallest_kg`. A dough with a `smallest_kg` has less than half a kilo left over, unless its last batch
  is that smallest weight. MIXING has its extra column exactly when some last batch is less than full.
- Only tested: the headings, the Over and Dough weights, and laying the tables out as text. That text
  is read back for generated bakeries, and a script adds up the built program's again.

**Saving**

- Proved: the saved decisions read back as the same figures, accepted or not. A figure comes back
  accepted only if it was saved as accepted, for the same tray size, open shops and ordered total.
  Correcting the sales doesn't make it wait again.
- Proved: a save keeps every earlier decision that you haven't touched, even if its product or shop has
  gone.
- Proved: a save removes the old sheets first, then writes the decisions, and writes the new sheets
  last. Both come from the plan as it stands. A bake for customers alone writes only its sheets.
  Nothing else writes a file, apart from `--sample`, which adds files only to a folder that it found
  empty.
- Proved: a date before today is opened for changes only after it was found to have no sheets.
- Only tested: looking for those sheets and printing them, what today is, and which bake opens.
- Only tested: that every key is followed by a save, that an evening resumes from those files, and
  what a kill, a power cut, a failing disk, a panic or a second copy does.
- Only tested: removing a day's sheets when every shop is closed and no orders are due.
- Not covered: if the program stops at a mistake in a file, any earlier sheets stay, and may be out of
  date.

The estimates have been tried only on invented sales. The ranges of the numbers in the files are
checked as they're read. Ten years of four shops and 60 products open in about a second, in 200 MB.
With an order book of 750,000 rows as well, that's about two seconds.
