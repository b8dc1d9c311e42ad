# Catalog With Variants

A shop catalog for the terminal. It filters on the size and color combinations that are really in
stock, shows a count beside each choice, and says which filter to loosen when nothing fits. It
sells from a basket, and keeps the stock in the shop's file true.

    stet build
    tmp/main examples/outdoor.csv

Type `blue rain jacket medium`, press Tab, and type `100`. Nothing fits, so the catalog lists what
loosening each filter would bring back. Press Enter to go to that list, Enter to drop "blue", and
Enter again to open the Harbor Rain Jacket's grid. A sale changes the file, so try that on a copy.

| Key | What it does |
|-|-|
| Letters, digits or a paste | Search, from any list too |
| Tab, Shift-Tab | Move among the search box, the max price, the choices and the results |
| Arrows | Move in the choices, the results, a grid or the basket. Down leaves a box for the choices |
| Space, or a click | Tick or untick a choice |
| Enter | Go from a box to the results, tick a choice, open a product, follow a suggestion or sell the basket |
| `+`, `-` | In a grid or the basket, put one in the basket or take one out |
| Esc | Close a product or the basket, or go to the search box |
| `/`, `$` | Go from a list to the search box, or to the max price |
| Ctrl-B | Open the basket |
| F5 | Reload the file |
| F9 | Undo the last sale |
| Ctrl-R | Clear the filters. The basket stays |
| Ctrl-Q | Quit, without selling. Press it twice if the basket has anything |

Two ticks in one column mean either. So once Blue is ticked, `Red (+3) 6` says that ticking Red too
gives 6 products, which is 3 more than now. A long name goes on to further rows, among the choices
and in a grid. A choice at the edge of a column that scrolls may be only partly in sight, and moving
to it shows all of it.

Spaces or commas part the words of a search, so `blue,medium` is two filters. A comma doesn't part
a number such as `9,5`, or a size that the file writes with one.

The terminal needs 14 rows or more, or there's no room for a suggestion.

## Selling
What's in the basket is off the shelf at once: the products, counts, prices, suggestions and grids
are as if the file had that much less. Other counters can still sell it until you do.

Enter in the basket reloads the file, and then lowers the stock there. Only the numbers in those
cells change. If the file is read-only or can't be saved, you're told why, and the basket stays.

The file may be edited while the catalog is open, and other counters may sell from it. A reload
keeps the boxes, the ticks and the basket, which it knows by their names. It tells you of each tick
that it drops, each new price, and each entry that it cuts down or takes out. If a sale's own reload
changes the basket, nothing is sold until you press Enter again.

F9 undoes the last sale that you made since starting the catalog. It reloads as F5 does, and then
adds what was sold to the stock in the file, so a delivery or another counter's sale since is kept.
The goods go back on the shelf, and not in the basket. If any of them can't, no stock changes, you're
told why, and you can try again.

If a sale's or an undo's own reload finds fewer variants than the catalog had just before, nothing is
saved, and you're told how many fewer. Another program may be partway through saving the file, so let
it finish. Pressing the key again tries afresh.

When a sale or an undo doesn't go through, or ends with a warning about the disk, the keys that you
typed before that was shown are ignored. After one that simply succeeds they count, so Enter and F9
typed together make a sale and undo it.

There are these limits:

- The catalog can't know that a file is half written, and only goes by the number of variants. If you
  reload or press the key again before the other program has finished, you can still lose rows.
- An editor that saves an older copy over the file undoes the sales since. An edit that's saved in
  the very instant of a sale or an undo can be lost too, since editors don't take turns as counters
  do.
- If a bug interrupts a sale or an undo, and the screen says "A bug stopped the last change", the keys
  that were typed ahead still count. No input is known to cause that.
- A correction by hand looks like a delivery, so don't put the goods back by hand and press F9 too.
- Counters on one machine take turns at saving. Several machines that share a disk aren't tested.
- A sale or an undo writes a new file beside the old one and renames it, so the folder has to be
  writable. A symbolic link is followed, but another hard link keeps the old file.
- A disk can fail once the new file is in place. If the file then reads as the sale or the undo
  would leave it, that counts, and you're warned. Check the stock after that warning, or if you're
  told to. The catalog only has the file to go by. So if such an undo was saved, and another counter
  then sells the very same goods, it looks unsaved, and F9 would put them back again.

## Typing a size
A word names a size when it's the whole of a size that some row of the file has, in stock or not. It
then finds that size and nothing else, so `9` doesn't find 9.5, and `m` doesn't find S/M. Any
spelling will do, such as `l` or `large`, or `3xl`, `xxxl` or `3x-large`. Case doesn't matter, and
nor does punctuation unless it tells two of the file's sizes apart, as with 10 and 10+. Every other
word finds the words that begin with it. There are three limits:

- The catalog can't know that `small` was meant as part of a name. If the file has the size S,
  `small pack` only finds a Small Pack that comes in S.
- A part of a size doesn't name it. `42` isn't the size "EU 42", but an ordinary word, which finds
  EU 42.5 and the SKU 4210 too. Type `eu 42`.
- S/M and S-M, or "EU 42" and EU42, are two sizes, since the file can't say whether they mean one.
  If a file has both, typing one misses the other, so write each size one way.

## Typing a color
A word that's a whole word of some color in the file, in stock or not, isn't looked for in
descriptions. Nor are several such words of one color, typed as `navy-blue`. So `blue` doesn't list a
red shell that "Also comes in blue". Everywhere else it's found as any word is. There are two limits:

- A name or a brand can still pass for a color, so `blue` lists a Blue Ridge Jacket in red. A tick
  is exact.
- A word of a color is never found in a description, whatever it means there. With Light Blue in the
  file, `light` doesn't find "Warm and light".

## The file
It's a UTF-8 CSV file with a row for each variant. Nothing but a sale or an undo writes it.

    product,size,color,price,stock,brand
    Harbor Rain Jacket,M,Blue,89.00,3,Fjell
    Harbor Rain Jacket,L,Red,69.00,0,

The first five columns are required, in any order. `sku` and `description` are optional, and can be
searched. Any other column, such as `brand`, describes the whole product and becomes a column of
choices. It only needs filling in on one of the product's rows, and so does `description`.

A line with nothing but spaces and separators is skipped. In a column of choices, "(none)" is the
same as a blank cell, except that it disagrees with another row's brand or the like.

## What's proved
For any loaded catalog, any basket and any filters, the search gives these results, where "in stock"
means left on the shelf:

- A product is listed, once and in the catalog's order, exactly when a single variant of it is in
  stock and satisfies every filter.
- Every attribute has its column of choices. A choice is there, once, exactly when it's ticked or
  some variant that has it would match after ticking it.
- The count for an unticked choice is the number of products listed after ticking it, and is never 0.
- A price range covers every matching variant, and each of its ends is the price of one. It never
  goes over the max price.
- Once a word has been read as a size, every product listed is in stock in that size, its prices and
  the counts cover that size alone, and no other size is offered unless it's already ticked.
- Once a word has been read as a color, every product listed has it in a variant that's in stock,
  outside the text that's marked as its description. Marking that text is only tested.
- When nothing is listed, each filter has a suggestion to drop it. Following a suggestion changes
  just the filters that it names, and lists the products and prices that it promised. Those that
  bring back the most come first, and the first brings something back if anything at all is in stock.
- If a higher max price would bring something back, the lowest such price is suggested. Filters are
  only dropped together if that's enough, and no fewer would be.
- When nothing is listed, the sold-out products are exactly those with a variant that only its stock
  rules out.
- The results are always those of the current filters. Typing in one box or ticking one choice leaves
  the other filters and the basket alone.
- What's searched is the catalog as last loaded or saved, with each variant's stock lower by
  what's in the basket, and nothing else changed.

A product's grid has a row for each of its sizes and a column for each of its colors. A cell holds
one of its variants in that size and color, and is only empty if there's none.

This is proved of the basket, the sale and the undo:

- The basket never has more of a variant than its stock, or an entry of zero. Putting one in or
  taking one out moves exactly one, and is only refused if there's none to move.
- The total is the exact sum of each price times its quantity.
- A reload keeps the text of both boxes, and each tick and entry that it finds again. It cuts an
  entry down only to what's in stock, and adds none. It reports that the basket has changed exactly
  when an entry wasn't found, has too little stock or has a new price.
- Nothing but a sale or an undo writes the file.
- A sale only tries to save after a reload that reported no change to the basket.
- A sale or an undo only tries to save over the bytes that it has just read, and only if they had at
  least as many variants as the catalog had when the key was pressed.
- A sale or an undo asks the terminal library to drop the keys that were typed ahead, unless its save
  was reported to have gone through with no warning. That they're then dropped is only tested.
- Recording a sale lowers the catalog's stock by exactly the basket, and empties the basket.
- An undo only tries to save if there's a sale to undo, and only after checking its goods. That check
  passes exactly when every variant is found and its stock wouldn't be too large. It then gives all
  that was sold, and nothing else.
- Once an undo's save is reported to have reached the file, the sale is forgotten. The rest of "never
  undone twice" is only tested, as after a disk fault or a bug that interrupts a save.
- Recording an undo raises the catalog's stock by exactly the goods, and leaves the basket and the
  filters alone. Taking goods out of a catalog and putting them back leaves every stock as it was.

"Recording" changes the catalog in memory. So it isn't proved that the file's stock is right after
a sale or an undo, or that either is saved whole. These steps are only tested:

- finding the same variant or choice by its name, for a reload, a sale or an undo
- remembering the right sale for F9, and reloading before it's undone
- the bytes that are written, and telling whether they were saved
- recording a sale or an undo just when it's saved, and with the goods that were saved
- what each message says

The proofs start from a loaded catalog and from filters that have been read, and they stop before
anything is drawn. So it's only tested that the filters are what the boxes say after a reload or a
suggestion. The proofs are about calls that return, so they don't rule out a crash.

## What's only tested
- **Reading the file.** Generated files, with every separator, quoted cells and blank lines anywhere,
  have to be loaded whole, or refused with the line of the one bad row among them. That includes a
  size and color that's given twice, so it's only tested that no variant hides another in a grid.
  Files that say "(none)" are compared with the same files left blank.
- **Reading the two boxes,** and which words name a size or a color, or find which text. Generated
  searches are compared with a slow model that has sizes, colors, brands, fabrics, descriptions and
  SKUs. It also checks that no suggestion is repeated, and how many of them drop several filters.
  Other generated tests write and type each size in many ways, type colors that descriptions
  mention, put commas between words, and look for words in several scripts.
- **The drawing and the keys.** After generated keys and clicks, the screen is compared with that
  model: the boxes, the counts and their "(+n)", the price ranges, the "In stock" column, the "Sold
  out" line, the suggestions, and each cell and mark of a grid. A grid is also compared page by page
  on small screens. Choices and products are checked as they scroll, in shops of up to 1,200
  products. So are lists of up to 40 suggestions, and that Enter follows the one under the cursor.
  Generated names of any length have to be whole where there's room, among the choices and in a
  grid. A paste in a list is compared with the same paste in the search box.
- **The basket's keys and reloading.** Generated searches are compared with the model as the basket
  changes, and after a reload of an edited file. Two counters and an editor take generated turns,
  with sales and undos, and both baskets and the file are compared with a model of their own. Long
  names have to be whole in the basket, and long messages readable on small screens.
- **What a sale or an undo writes.** For generated files in every layout, a sale has to leave the
  very bytes that the file would have had with less stock, and its undo the bytes from before.
  However a short stock cell that loads is written, the file has to load with a new stock there.
- **Typing ahead.** Generated keys that are typed ahead of a failure or a warning have to leave the
  screen and the file as they'd be without them. Ahead of a success, each key has to count.
- **Races and crashes.** Three counters sell at once in a simulation, and a second sells between
  each two of the first's file operations. It also sells or undoes between each two of an undo's.
  Kills, power cuts and disk faults have to leave the old file or the new one, and what the screen
  says has to be true.
- **That it doesn't crash,** with random keys on screens of up to 100 by 100, and random text as the
  file. A script also searches 120,000 variants in the built program, and sells and undoes at two
  counters at once.
