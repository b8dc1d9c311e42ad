# Catalog With Variants

A shop catalog for the terminal. It filters on the size and color combinations that are really in
stock, shows a count beside each choice, and says which filter to loosen when nothing fits.

    stet build
    tmp/main examples/outdoor.csv

Type `blue rain jacket medium`, press Tab, and type `100`. Nothing fits, so the catalog lists what
loosening each filter would bring back. Press Enter to go to that list, Enter to drop "blue", and
Enter again to open the Harbor Rain Jacket's grid.

| Key | What it does |
|-|-|
| Letters, digits or a paste | Search, from any list too |
| Tab, Shift-Tab | Move among the search box, the max price, the choices and the results |
| Arrows | Move in the choices, the results or a grid. Down leaves a box for the choices |
| Space, or a click | Tick or untick a choice |
| Enter | Go from a box to the results, tick a choice, open a product or follow a suggestion |
| Esc | Close a product, or go to the search box |
| `/`, `$` | Go from a list to the search box, or to the max price |
| Ctrl-R | Clear everything, for the next customer |
| Ctrl-Q | Quit |

Two ticks in one column mean either. So once Blue is ticked, `Red (+3) 6` says that ticking Red too
gives 6 products, which is 3 more than now. A long name goes on to further rows, among the choices
and in a grid. A choice at the edge of a column that scrolls may be only partly in sight, and moving
to it shows all of it.

Spaces or commas part the words of a search, so `blue,medium` is two filters. A comma doesn't part
a number such as `9,5`, or a size that the file writes with one.

The terminal needs 14 rows or more, or there's no room for a suggestion.

## Typing a size
A word names a size when it's the whole of a size that some row of the file has, in stock or not. It
then finds that size and nothing else, so `9` doesn't find 9.5, and `m` doesn't find S/M. Any
spelling will do, such as `l` or `large`. Case doesn't matter, and nor does punctuation unless it
tells two of the file's sizes apart, as with 10 and 10+. Every other word finds the words that begin
with it. There are three limits:

- The catalog can't know that `small` was meant as part of a name. If the file has the size S,
  `small pack` only finds a Small Pack that comes in S.
- A part of a size doesn't name it. `42` isn't the size "EU 42", but an ordinary word, which finds
  EU 42.5 and the SKU 4210 too. Type `eu 42`.
- S/M and S-M, or "EU 42" and EU42, are two sizes, since the file can't say whether they mean one.
  If a file has both, typing one misses the other, so write each size one way.

## The file
It's a UTF-8 CSV file with a row for each variant, and it's only read.

    product,size,color,price,stock,brand
    Harbor Rain Jacket,M,Blue,89.00,3,Fjell
    Harbor Rain Jacket,L,Red,69.00,0,

The first five columns are required, in any order. `sku` and `description` are optional, and can be
searched. Any other column, such as `brand`, describes the whole product and becomes a column of
choices. It only needs filling in on one of the product's rows, and so does `description`.

A line with nothing but spaces and separators is skipped. In a column of choices, "(none)" is the
same as a blank cell, except that it disagrees with another row's brand or the like.

## What's proved
For any loaded catalog and any filters, the search gives these results:

- A product is listed, once and in the catalog's order, exactly when a single variant of it is in
  stock and satisfies every filter.
- Every attribute has its column of choices. A choice is there, once, exactly when it's ticked or
  some variant that has it would match after ticking it.
- The count for an unticked choice is the number of products listed after ticking it, and is never 0.
- A price range covers every matching variant, and each of its ends is the price of one. It never
  goes over the max price.
- Once a word has been read as a size, every product listed is in stock in that size, its prices and
  the counts cover that size alone, and no other size is offered unless it's already ticked.
- When nothing is listed, each filter has a suggestion to drop it. Following a suggestion changes
  just the filters that it names, and lists the products and prices that it promised. Those that
  bring back the most come first, and the first brings something back if anything at all is in stock.
- If a higher max price would bring something back, the lowest such price is suggested. Filters are
  only dropped together if that's enough, and no fewer would be.
- When nothing is listed, the sold-out products are exactly those with a variant that only its stock
  rules out.
- The results are always those of the current filters. Typing in one box or ticking one choice leaves
  the other filters alone, and nothing changes the catalog.

A product's grid has a row for each of its sizes and a column for each of its colors. A cell holds
one of its variants in that size and color, and is only empty if there's none.

The proofs start from a loaded catalog and from filters that have been read, and they stop before
anything is drawn. They're about calls that return, so they don't rule out a crash.

## What's only tested
- **Reading the file.** Generated files, with every separator, quoted cells and blank lines anywhere,
  have to be loaded whole, or refused with the line of the one bad row among them. That includes a
  size and color that's given twice, so it's only tested that no variant hides another in a grid.
  Files that say "(none)" are compared with the same files left blank.
- **Reading the two boxes,** and which words name a size or find which text. Generated searches are
  compared with a slow model that has sizes, colors, brands, fabrics, descriptions and SKUs. It also
  checks that no suggestion is repeated, and how many of them drop several filters. Other generated
  tests write and type each size in many ways, put commas between words, and look for words in
  several scripts.
- **The drawing and the keys.** After generated keys and clicks, the screen is compared with that
  model: the boxes, the counts and their "(+n)", the price ranges, the "In stock" column, the "Sold
  out" line, the suggestions, and each cell and mark of a grid. A grid is also compared page by page
  on small screens. Choices and products are checked as they scroll, in shops of up to 1,200
  products. So are lists of up to 40 suggestions, and that Enter follows the one under the cursor.
  Generated names of any length have to be whole where there's room, among the choices and in a
  grid. A paste in a list is compared with the same paste in the search box.
- **That it doesn't crash,** with random keys on screens of up to 100 by 100, and random text as the
  file. A script also searches 120,000 variants in the built program.
