# Reviews

## 2027-01-07, at d1456ba

No bug found.

### What was tried, in the built program

- About 560 random bakeries against a separate model written from NOTES.md, with closures, sellouts,
  new and stopped products, orders and smallest batches. Which products wait, the usual orders, the
  suggestions' waste and shortage, the sheets' sums and every last batch agreed.
- Odd files: weights, counts, dates and times in many spellings, a BOM, semicolons, other encodings,
  repeated columns and rows, and files that are empty or cut short. Also links, `.` and `..` as the
  folder, several time zones, and the first and last dates.
- The screen at 80 by 24, with keys pressed under each dialog, long names and nine shops. It also runs
  in a tiny window.
- An evening's changes: new orders, a new smallest_kg, closing and reopening every shop, a second copy,
  a kill, a hang-up, the folder replaced while open, damaged decisions, and looking back at a baked day.
- Every number at its limit. A year of 10 shops and 300 products, with 1,000 customers, opens and is
  approved in about 4 s, in 300 MB.

### For the owner to decide

None of these breaks a written rule, but each was seen and could cost you something. The bake is Friday
2027-01-08. Unless it says otherwise, Harbour had 12 loaves a day with 1 left, and a tray holds 6.

1. **A product that's launched after a trial isn't baked, and you aren't asked.** Loaf was tried once,
   on 29 December, and then sold out by 11:00 every day from 2 to 7 January. Friday's sheets go ahead
   with no Loaf, since Friday 1 January had none and the trial stops it from counting as back. Without
   the trial's row, it waits. Should a product that sold all week wait before it gets nothing?
2. **A slip in a customer's name or year changes the bake without a word.** Cafe has a standing order
   of 6. A dated row of 12 for "Cafe" followed by a no-break space bakes 18, on two lists that look
   alike. A 0 for "cafe" cancels nothing, and nor does one whose accent is encoded differently. An order
   dated 2026-01-08, an easy slip in January, is ignored. Should a 0 that cancels nothing, or two names
   that look the same, be pointed out?
3. **The card urges you to restart a product that you've stopped.** Loaf was last delivered on
   24 December, so its usual order is now nothing. It waits, but the card says "The usual order looks too
   small. Shops sold out 0 of 6 times on Fridays", and Enter bakes 2 trays. It doesn't say that Loaf has
   stopped. In the first six days after stopping, it's baked without asking, as README.md says.
4. **Old sheets stay when the program stops at a mistake.** With the sheets written, a hotel's order
   goes from 6 to 60, and another row misspells a product. The program names that row, but doesn't say
   that the sheets, which still give the hotel 6, are out of date.
5. **With every shop closed, you aren't told that printed sheets are out of date.** When an order goes
   from 6 to 60, it says "ready to print", where on other days it says "The sheets have changed". With
   no orders left, it removes the sheets without saying so.
6. **An accepted figure stays accepted when the sales are corrected.** Accept 18 loaves, and then correct
   the deliveries from 12 to 120. The next start sends 18 without asking.
7. **A misnamed optional column or file counts as absent.** With the heading `smallest kg`, 12 kg is
   mixed as 20 kg. With `Customers.csv` on a disk that tells the cases apart, or a customers.csv that's a
   broken link within the folder, the sheets are written with no orders.
