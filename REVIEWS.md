# Reviews

## 2027-01-07, at d1456ba

No bug found.

### What was tried, in the built program

- About 560 random bakeries against a separate model written from NOTES.md, with closures, sellouts,
  new and stopped products, orders and smallest batches. Which products wait, the usual orders, the
  suggestions' waste and shortage, the sheets' sums and every last batch agreed.
- Odd files: weights, counts, dates and times in many spellings, a BOM, semicolons, other encodings,
  repeated columns and rows, and files that are empty or cut short. Also links, `.` and `..` as the
  folder, several time zones, and the first and last dates.
- The screen at 80 by 24, with keys pressed under each dialog, long names and nine shops. It also runs
  in a tiny window.
- An evening's changes: new orders, a new smallest_kg, closing and reopening every shop, a second copy,
  a kill, a hang-up, the folder replaced while open, damaged decisions, and looking back at a baked day.
- Every number at its limit. A year of 10 shops and 300 products, with 1,000 customers, opens and is
  approved in about 4 s, in 300 MB.

### For the owner to decide

None of these breaks a written rule, but each was seen and could cost you something. The bake is Friday
2027-01-08. Unless it says otherwise, Harbour had 12 loaves a day with 1 left, and a tray holds 6.

1. **A product that's launched after a trial isn't baked, and you aren't asked.** Loaf was tried once,
   on 29 December, and then sold out by 11:00 every day from 2 to 7 January. Friday's sheets go ahead
   with no Loaf, since Friday 1 January had none and the trial stops it from counting as back. Without
   the trial's row, it waits. Should a product that sold all week wait before it gets nothing?
2. **A slip in a customer's name or year changes the bake without a word.** Cafe has a standing order
   of 6. A dated row of 12 for "Cafe" followed by a no-break space bakes 18, on two lists that look
   alike. A 0 for "cafe" cancels nothing, and nor does one whose accent is encoded differently. An order
   dated 2026-01-08, an easy slip in January, is ignored. Should a 0 that cancels nothing, or two names
   that look the same, be pointed out?
3. **The card urges you to restart a product that you've stopped.** Loaf was last delivered on
   24 December, so its usual order is now nothing. It waits, but the card says "The usual order looks too
   small. Shops sold out 0 of 6 times on Fridays", and Enter bakes 2 trays. It doesn't say that Loaf has
   stopped. In the first six days after stopping, it's baked without asking, as README.md says.
4. **Old sheets stay when the program stops at a mistake.** With the sheets written, a hotel's order
   goes from 6 to 60, and another row misspells a product. The program names that row, but doesn't say
   that the sheets, which still give the hotel 6, are out of date.
5. **With every shop closed, you aren't told that printed sheets are out of date.** When an order goes
   from 6 to 60, it says "ready to print", where on other days it says "The sheets have changed". With
   no orders left, it removes the sheets without saying so.
6. **An accepted figure stays accepted when the sales are corrected.** Accept 18 loaves, and then correct
   the deliveries from 12 to 120. The next start sends 18 without asking.
7. **A misnamed optional column or file counts as absent.** With the heading `smallest kg`, 12 kg is
   mixed as 20 kg. With `Customers.csv` on a disk that tells the cases apart, or a customers.csv that's a
   broken link within the folder, the sheets are written with no orders.

## 2027-01-07, a second look, at c702600

One small bug found. It stops the program, and loses nothing.

### The bug: a sound order book is refused because of its notes

Take the bakery described above, with this customers.csv. It's what a spreadsheet saves when each note
has two lines.

    when,customer,product,quantity,shop,note
    fri,Cafe,Loaf,6,,"Sliced; bagged
    Back door; by 7"
    fri,Inn,Loaf,6,,"Sliced; bagged
    Back door; by 7"

- **The right answer** is 4 trays, with 6 loaves each for Cafe and Inn. The file is valid CSV with every
  column that README.md asks for. Extra columns are meant to be ignored, as the test "a file is read as a
  spreadsheet saves it" shows. The program does give that answer if the notes have commas for their
  semicolons, and it also reads the file without Inn's row.
- **What it did:** it exited with 1 and no sheets, saying `customers.csv, line 1: there's no column
  called when`. That's false, and gives the owner no way to find what to change.

A file with semicolons is refused in the same words, for two ordinary addresses:

    when;customer;product;quantity;shop;address
    fri;Cafe;Loaf;6;;"Unit 1, High St
    Rye, Sussex"
    fri;Inn;Loaf;6;;"Unit 2, High St
    Rye, Sussex"

### What else was tried, in the built program

- Cells that look like CSV, notes of several lines, stray quotes, blank columns, a file pasted in twice,
  and names such as `#1 Cafe`, `0` and `Smith, J`.
- Forty random evenings, each typed slowly and then all at once, and reopened with every file's rows
  shuffled. The figures always agreed. `--sample` was approved on 60 dates.
- Pasted text, unused keys, Shift-Tab, Ctrl-Z and back, and scrolling both dialogs. Opening 300 customers'
  lists and scrolling 300 lines takes under a second.
- Writes that fail, no terminal, a second copy through a link, a bakery inside another's orders/, odd
  folder names, deciding a day ahead or behind, and accepting a figure while a shop is closed.
- Demand that changes partway through the eight weeks, and several of README.md's limits.

### For the owner to decide

These are in addition to the seven above, with the same bakery. None breaks a written rule.

8. **Weeks of sellouts or of waste can "look about right".** Loaf has sold out by 09:00 on each of the
   last 20 days, and 12 go ahead without asking. Or Harbour gets 60 and used to sell 59, but has thrown
   away 50 every day for five weeks, and 60 go ahead without asking. Should recent weeks count for more?
9. **Large shops hide a small one that always sells out.** Three shops get 180 with 1 left, and Harbour's
   12 are gone by 09:00 every day. Loaf doesn't wait. Should each shop be judged by itself too?
10. **Sheets can miss a late order without a word.** Change a hotel's 6 to 60 while the program is open,
    then accept and quit. It says "ready to print", and the hotel gets 6. README.md does say to open it
    again, but the program could notice. Saturday's sheets, written ahead with `--date`, also keep the 6
    until Saturday is opened again.
11. **Ditto marks typed by hand lose an order.** In a text editor, end two rows running with a lone `"`
    in a note column. By CSV's rules the second row becomes part of the first one's note, so a hotel's
    60 loaves were left off the sheets, with no warning. Ditto marks quoted as a spreadsheet saves them
    are read correctly.
12. **One Friday, eight weeks ago, can set the figure.** Harbour had 60 a day until 19 November. Since
    then it has had 12, and hasn't opened on Fridays. On its first Friday back, 60 go ahead without asking.
13. **The warning to print again doesn't last past a restart.** With the sheets printed, change an order
    so that an accepted Loaf waits, open the program, and quit. Open it again and accept. It says "ready
    to print", and not that the sheets have changed.
14. **Opening later makes true records into mistakes.** Harbour now opens at 09:00, and sold out at 08:30
    a month ago. The program stops, and says to use the 24-hour clock. You have to alter or remove that row.
