# Catalog With Variants

This is a shop catalog for the terminal. It helps an assistant who is asked for a blue rain jacket,
in medium, under a certain price. It lists only the products that are in stock in that very
combination, and says which filter to loosen when nothing fits. It also sells from a basket, and
keeps the stock in the shop's CSV file up to date.

## Try it
A sale changes the file, so start on a copy of the example shop. The terminal needs 14 rows or more.

    stet build
    cp examples/outdoor.csv tmp/shop.csv
    tmp/main tmp/shop.csv

1. Type `blue rain jacket medium`, press Tab, and type `100`. Nothing fits, so the catalog lists
   what loosening each filter would bring back.
2. Press Enter to go to that list, and Enter again to drop "blue". Two jackets are listed.
3. Press Enter to open the Harbor Rain Jacket's grid, and `+` to put the red medium in the basket.
4. Press Ctrl-B to open the basket, and Enter to sell it. The screen says "Sold 1 item for 69.00",
   and the stock on line 7 of the file is now 0.
5. Press F9. The screen says "Undid the sale of 1 item for 69.00", and the file is as it was.
6. Press Ctrl-Q to quit.

| Key | What it does |
|-|-|
| Letters, digits or a paste | Search, from any list too |
| Tab, Shift-Tab | Move among the search box, the max price, the choices and the results |
| Arrows | Move in a list or a grid. Down leaves a box for the choices |
| Space, or a click | Tick or untick a choice |
| Enter | Go from a box to the results, tick a choice, open a product, follow a suggestion or sell |
| `+`, `-` | In a grid or the basket, put one in the basket or take one out |
| Esc | Close a product or the basket, or go to the search box |
| `/`, `$` | Go from a list to the search box, or to the max price |
| Ctrl-B | Open the basket |
| F5 | Reload the file |
| F9 | Undo the last sale since the catalog was started |
| Ctrl-R | Clear the filters, and keep the basket |
| Ctrl-Q | Quit without selling. Press it twice if the basket has anything |
| Ctrl-C | Quit at once |

## Searching and selling
Each word that you type is a filter. A word that's the whole of one of the file's sizes, such as `l`
or `large`, finds that size alone. Any other word finds the words that begin with it, except that a
word of one of the file's colors isn't looked for in descriptions.

Two ticks in one column mean either. So once Blue is ticked, `Red (+3) 6` says that ticking Red too
gives 6 products, which is 3 more than now.

What's in the basket is off your shelf at once, though other counters can sell it until you do. They
may share the file, and you may edit it while the catalog is open, because a sale or an undo reloads
it first. If a sale's reload changes the basket, nothing is sold until you press Enter again.

## The file
It's a UTF-8 CSV file with a row for each variant, which is one size and color of a product.

    product,size,color,price,stock,brand
    Harbor Rain Jacket,M,Blue,89.00,3,Fjell
    Harbor Rain Jacket,L,Red,69.00,0,

The first five columns are required, in any order. `sku` and `description` are optional, and can be
searched. Any other column, such as `brand`, describes the whole product and becomes a column of
choices. It only needs filling in on one of the product's rows, and so does `description`.

## Limits
- If the file has the size S, `small pack` only finds a Small Pack that comes in S.
- A size that no row has is an ordinary word, so `9` finds 9.5 in a file with no 9. So is a part of
  a size: type `eu 42` for "EU 42", since `42` finds EU 42.5 too.
- S/M and S-M, or "EU 42" and EU42, are two sizes, so write each size one way.
- Sizes that differ only in typographic punctuation can be mistaken. `1-2` finds 1/2 and not 1–2,
  and `-3.00` finds +3.00 and not −3.00.
- Fractions aren't in order. They go 7, 7 1/2, 7 1/4, 7 1/8.
- A name or a brand can pass for a color, so `blue` lists a Blue Ridge Jacket in red. A tick is
  exact.
- With Light Blue in the file, `light` doesn't find the description "Warm and light".
- Kırmızı and KIRMIZI are two colors. So are Blue, and Blue with a zero-width space.
- A click in scrolled columns can scroll them back.
- After a reload, the basket's cursor keeps its row and not its entry.
- Nothing is saved over a file that has just lost variants, since it may be half written. But if you
  reload or try again before the other program has finished, you can still lose rows.
- An editor that saves an older copy undoes the sales since. An edit that's saved in the very instant
  of a sale or an undo can be lost.
- A correction by hand looks like a delivery, so don't put the goods back by hand and press F9 too.
- Saving replaces the file, so its folder has to be writable. A symbolic link is followed, but
  another hard link keeps the old file.
- Counters on one machine take turns at saving. Several machines that share a disk aren't tested.
- Check the stock after any warning about the disk, since the catalog has only the file to go by. If
  such an undo was saved, and another counter then sells the same goods, F9 would put them back again.
- If the screen says "A bug stopped the last change", keys that you typed ahead of it still count. No
  input is known to cause that.

## What's proved
`stet prove` proves these for any loaded catalog, any basket and any filters. The proofs start from
filters that have been read, and stop before anything is drawn. They don't rule out a crash.

- What's searched is the catalog as last loaded or saved, less the basket, and the results are always
  those of the current filters. Changing one box or tick leaves the rest and the basket alone.
- A product is listed, once and in order, exactly when a single variant of it is in stock and
  satisfies every filter. Its price range is exactly that of its matching variants.
- A choice is offered, once, exactly when it's ticked or a variant that has it would match after
  ticking it. An unticked one's count is the number of products that ticking it lists, and is never 0.
- Once a word is read as a size, the products, prices and counts cover that size alone. Once one is
  read as a color, no product is listed for having it in the text that's marked as its description.
- When nothing is listed, each filter has a suggestion, and following one gives just what it promised.
  The best come first, and the first brings something back if anything is in stock. The max price is
  raised no further, and no more filters are dropped together, than is needed. The sold-out products
  are exactly those with a variant that only its stock rules out.
- A grid has each of its product's sizes and colors. A cell holds a variant in that size and color,
  and is only empty if there's none.
- The basket never has more than the stock, and its total is exact. Putting one in or taking one out
  moves exactly one, and is only refused if there's none to move.
- A reload keeps both boxes, and each tick and entry that it finds again. It cuts an entry only to
  the stock, and reports a change exactly when one is gone, has too little stock or has a new price.
- Nothing but a sale or an undo writes the file. Each only tries to save over the bytes that it has
  just read, and only if those have as many variants as the catalog had at the key press, or more.
- A sale only tries to save after a reload that reported no change to the basket. An undo only tries
  if there's a sale to undo, and every variant of it is found and can take its goods back. Once its
  save is reported to have reached the file, that sale is forgotten.
- In the catalog in memory, recording a sale lowers the stock by exactly the basket, and recording an
  undo raises it by exactly the goods. Taking goods out and putting them back changes no stock.
- Unless its save is reported to have gone through with no warning, a sale or an undo asks the
  terminal library to drop the keys that were typed ahead.

## What's only tested
`stet test --scripts` tests the rest. In particular, it isn't proved that the file's stock is right
after a sale or an undo, that either is saved whole, or that no sale is undone twice.

- **Reading the file** is tested on generated files, which have to load whole or be refused with the
  right line. That includes a variant that's given twice, and marking where a description starts.
- **Reading the two boxes** is compared with a slow model, including which words are sizes or colors,
  and that the filters are what the boxes say after a reload or a suggestion.
- **The screen** is compared with that model after generated keys and clicks. Other tests cover long
  lists, long names, small windows, what each message says, and that keys typed ahead are dropped.
- **Reloading, selling and undoing** are compared with a model of two counters and an editor. That
  covers finding things again by name, remembering the right sale for F9, reloading before it's
  undone, and recording just what was saved. The bytes that are written are checked for generated
  files.
- **Races, kills, power cuts and disk faults** are simulated. They have to leave the old file or the
  new one, and what the screen says has to be true.
- **That it doesn't crash** is tested with random keys and random files. A script also searches
  120,000 variants in the built program, and sells and undoes at two counters at once.
