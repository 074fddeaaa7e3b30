#!/usr/bin/env python3
"""Approves a large bakery's queue in the built program, and checks the printed sheets' sums.

One bakery has ten years of sales. The other has every number at the top of its range. Both have
hundreds of customers, and are baked with and without smallest batches.
"""
import datetime, fcntl, os, pty, random, re, select, struct, subprocess, termios, time
from decimal import Decimal

BAKE_DATE = datetime.date(2027, 1, 8)
SHOPS = ["North", "South", "East", "West"]
CUSTOMERS = 500
SMALLEST_KG = {"Tiny": "0.001", "Odd": "0.7", "Vast": "0.001"}


def write_bakery(folder, products, days, most, smallest_kg):
    """Each product is (name, dough, grams, per_tray), and `most` is the largest delivery or order.

    Returns the customers' lists that are due, by title.
    """
    os.mkdir(folder)
    rng = random.Random(1)

    def write(name, heading, rows):
        with open(f"{folder}/{name}", "w") as file:
            file.write(heading + "\n")
            file.writelines(",".join(map(str, row)) + "\n" for row in rows)

    def counts():
        sent = rng.choice([most, rng.randint(1, most)])
        if rng.random() < 0.5:
            return sent, rng.randint(1, sent), ""
        return sent, 0, f"{rng.randrange(24)}:{rng.randrange(60):02}"

    write("shops.csv", "shop,mon,tue,wed,thu,fri,sat,sun", [[s] + ["0:00-24:00"] * 7 for s in SHOPS])
    write("doughs.csv", "dough,batch_kg,smallest_kg",
          [(dough, kg, smallest_kg.get(dough, "")) for dough, kg in [("Tiny", "0.001"), ("Odd", "7.333"), ("Vast", "10000")]])
    write("products.csv", "product,dough,grams,per_tray", products)
    dates = [BAKE_DATE - datetime.timedelta(ago) for ago in range(days, 0, -1)]
    write("sales.csv", "date,shop,product,delivered,left,sold_out",
          ((date, shop, product[0], *counts()) for date in dates for shop in SHOPS for product in products))

    book, due = [], {}
    for customer in (f"Inn {n}" for n in range(CUSTOMERS)):
        for product, *_ in rng.sample(products, 5):
            # The last of these rows is the one that's in force.
            for when in ["sat", "sun", "mon", "tue", "wed", "thu", "fri"] + [BAKE_DATE] * rng.randrange(2):
                quantity, shop = rng.choice([0, most, rng.randint(1, most)]), rng.choice(SHOPS + [""])
                book.append((when, customer, product, quantity, shop))
            if quantity:
                due.setdefault(f"ORDER: {customer}, from {shop or 'the bakehouse'}", {})[product] = [str(quantity)]
    write("customers.csv", "when,customer,product,quantity,shop", book)
    return due


def approve_all(folder, product_count):
    """Adds a tray to the first product, accepts everything, quits, and returns the sheets."""
    ours, theirs = pty.openpty()
    fcntl.ioctl(ours, termios.TIOCSWINSZ, struct.pack("HHHH", 24, 80, 0, 0))
    started = time.time()
    child = subprocess.Popen([os.environ["PROGRAM"], folder, "--date", str(BAKE_DATE)],
                             stdin=theirs, stdout=theirs, stderr=theirs, env={**os.environ, "TERM": "xterm"})
    os.close(theirs)

    def read_until(expected):
        output = b""
        while expected not in output:
            assert select.select([ours], [], [], 120)[0], f"it didn't show {expected}: {output}"
            output += os.read(ours, 65536)

    try:
        read_until(b"Bake for")
        print(f"{folder}: opened in {time.time() - started:.1f} s")
        os.write(ours, b"\x1b[C" + b"\r" * product_count + b"q")
        read_until(b".txt\r\n")
        assert child.wait(60) == 0
    finally:
        child.kill()
    print(f"{folder}: finished in {time.time() - started:.1f} s")
    with open(f"{folder}/orders/{BAKE_DATE}.txt") as file:
        return file.read()


def check(sheets, products, due, smallest_kg):
    tables = {}
    for section in sheets.split("\n\n")[1:]:
        title, _, *lines = section.splitlines()
        tables[title] = {name: cells for name, *cells in (re.split(" {2,}", line) for line in lines)}

    def pieces(title, name):
        return int(tables[title].get(name, [0])[0])

    assert {title: rows for title, rows in tables.items() if title.startswith("ORDER")} == due

    needed = {}
    for name, dough, grams, per_tray in products:
        packed = sum(pieces(f"PACKING: {shop}", name) for shop in SHOPS)
        ordered = sum(pieces(title, name) for title in due)
        spares = pieces("SPARES, kept at the bakehouse", name)
        assert packed > 0 and packed + ordered + spares == pieces("BAKING", name) * per_tray, name
        assert tables["BAKING"][name][2:5] == [str(packed), str(ordered), str(spares)], name
        needed[dough] = needed.get(dough, 0) + (packed + ordered + spares) * grams

    for dough, grams in needed.items():
        batches, batch, *weights = (Decimal(cell.removesuffix(" kg")) for cell in tables["MIXING"][dough])
        last, mix, _, over = weights if smallest_kg else [batch] + weights
        assert mix == (batches - 1) * batch + last and (mix - last) * 1000 < grams == (mix - over) * 1000, dough
        smallest = Decimal(smallest_kg.get(dough, batch))
        assert smallest <= last <= batch and over >= 0 and (last == smallest or over < 0.5), dough


DOUGHS = ["Tiny", "Odd", "Vast"]
for folder, products, days, most in [
    ("decade", [(f"Loaf {n}", DOUGHS[n % 3], 50 + n, 1 + n % 24) for n in range(60)], 3653, 200),
    ("extreme", [(f"Slab {n}", DOUGHS[n % 3], 100_000, [1, 10_000][n % 2]) for n in range(6)], 56, 100_000),
]:
    below_mixing = set()
    for name, smallest_kg in [(folder, {}), (f"{folder}-smallest", SMALLEST_KG)]:
        due = write_bakery(name, products, days, most, smallest_kg)
        sheets = approve_all(name, len(products))
        check(sheets, products, due, smallest_kg)
        below_mixing.add(sheets[sheets.index("BAKING"):])
    assert len(below_mixing) == 1
