# Notes

## Open questions

- **Is an even pace good enough?** The records have no sales by the hour, so a shop is taken to sell
  evenly from opening to closing. That overstates what was missed of something that sells mostly in
  the morning.
- **How much worse is a missed sale than a wasted piece?** The spec gives no prices. It's taken to be
  twice as bad, for every product.
- **Is there a standing order?** The spec names none among the inputs, so the usual order is worked
  out from recent deliveries.

## Rules that must always hold

1. A day that sold out never shows less demand than was sold.
2. A day when a shop was closed has no effect on any figure.
3. What the shops get, plus the declared spares, is exactly the whole trays that are baked.
4. The dough that's ordered covers every approved product.
5. An order that looks wrong doesn't reach the bakers until I've accepted a figure for it.
6. What I've decided isn't lost, and the sheets on disk never disagree with it.
