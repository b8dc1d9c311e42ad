# Notes

## Rules that must always hold
README.md's limits give the known exceptions.

1. A product is listed exactly when one single variant of it is in stock and satisfies every filter.
   A blue small and a red medium never add up to a blue medium.
2. The count beside a choice is exactly the number of products that I get by ticking it.
3. A price range covers only the matching variants, and both of its ends are prices that I can sell
   one of them at.
4. When nothing is left, I'm told what loosening each filter would bring back, and I get exactly
   that. If anything at all is in stock, some suggestion brings something back.
5. A product's grid shows each of its variants under its own size and color, with its own price and
   stock.
6. When a word that I type names one of the file's sizes, every product listed is in stock in that
   very size, in a variant that fits my other filters. Its price range, and every count, then covers
   that size alone.
7. Typing one of the file's colors never lists a product for its description.
8. The search's results are always those of the file as last read or saved, less the basket. So
   "stock" in the rules above means what's left on the shelf.
9. Where the window has room for a name, I can read all of it before I tick it or sell it.
10. A file is loaded whole or refused with the line that's wrong. No row is dropped or guessed at.
    Only lines with nothing in them are skipped.
11. A sale is for exactly the items and prices that the basket showed, or it doesn't happen. It's
    undone whole or not at all, and never twice.
12. A sale takes exactly what was sold from the stock that the file has then, never going below zero,
    and an undo adds that to the stock that it has then. Neither changes anything else. So two
    counters never both sell the last one, nobody's sale, delivery or correction is lost, and a sale
    with its undo straight after leaves every stock as it was.
13. Nothing but a sale or an undo writes the file. Neither saves one that won't load, or one with
    fewer variants than the catalog had when I pressed the key. A crash leaves the old file or the
    new one, whole.
14. If the disk fails once the new file is in place, a sale or an undo that the file has counts, and
    I'm warned. If the catalog can't tell, a sale keeps its basket and an undo keeps its sale, and
    I'm told to check the file's stock first.
15. A key that I pressed before I could see that a sale or an undo had failed, or its warning about
    the disk, neither changes the file nor wipes that message.

## Other rules

### Typed words
- A word that doesn't name a size is looked for in a variant's color, size and SKU, and in its
  product's name, other columns and description. Case, accents and punctuation don't matter, but
  punctuation inside a word only matches between neighboring words of one cell. So `t-shirt` finds
  "T shirt", and `tshirt` doesn't.
- Each Chinese, Japanese or Korean character counts as a word, and so does a numeral such as ½.
- A comma parts words just as a comma and a space do, so `blue,medium` is two filters. It doesn't if
  it's between two digits, as in `9,5`, or is part of one of the file's sizes, as in "S,M". The
  Chinese, Japanese and Arabic commas count too.
- Every row's size and color count, in stock or not, unless they're blank. A reload reads the search
  box again, so a word becomes a size or a color if the file now has it.
- A word is a color if it's a whole word of one. Joined words are if one color has them all, in any
  order. So with Light Navy Blue in the file, `light-blue` and `blue-navy` are, and `ligh` isn't.
- "Small", "medium" and "large" are spellings of S, M and L, and "extra large" and "x-large" of XL.
  From XXXS to 5XL, two X's or more may be written out or counted, and "Small" or "Large" may follow
  a hyphen or a space. So 2XS, XX-Small and "2X Small" are all XXS. "2X" alone is a size of its own.
  Two spellings of one of the file's sizes are one filter.
- A size may be typed in any case. Its punctuation only matters if it tells two of the file's sizes
  apart, so `10` doesn't find 10+, and `1/2` doesn't find 1-2.
- A size that's typed with spaces is one filter. If words could be a shorter size or a longer one,
  such as "8" or "8 Wide", they're the longer. Punctuation that stands alone comes between words,
  unless it's the size's own.
- "Extra large" is one word even in a file that has no XL, so it never names L. There it finds those
  words, or "xl", as in L/XL. Likewise `2x large` finds those words, or "xxl".
- If dropping a word would leave two others reading as one size, the box has "·" between its words.

### Prices, choices and suggestions
- A price that equals the max price fits. Text in that box that isn't a price sets no limit, and the
  box says "Not a price".
- A ticked choice has no count.
- Products are listed in the file's order. Sizes go from XXXS to 5XL, and then the rest, like all
  other choices, go alphabetically with whole and decimal numbers by value.
- Suggestions are ordered by how many products they bring back. All the ticks in one column are one
  filter. The max price can be dropped, or raised to the lowest price that brings something back. If
  no one filter is enough to drop, up to five of the smallest sets that are enough are suggested.
- Products that are named as sold out can't be opened.

### The file
- A product is known by its name, so two products need two names. Names and labels that differ only
  in case, or in how many spaces stand together, are the same. So are spellings of a size: "M" and
  "Medium", "Extra Large" and "Extra-Large", 9.5 and 9,5, S/M and "S / M", or 9½ and "9 ½".
- A file is refused if it gives a product's size and color twice, or if a product's rows disagree in
  a column other than size, color, price, stock and sku. The exit code is then 1.
- A price has at most two decimals, after a point or a comma, and no thousands separator. A leading
  $, € or £ is ignored. Stock is a whole number, 0 or more.
- Cells may be separated by commas, semicolons, tabs or bars, whichever the headings are. A heading
  may say "colour".
- A line with nothing but spaces, separators and empty quotes is skipped, wherever it stands,
  unless it's inside a quoted cell. Only the file's own separator counts, so `;;;;` in a file with
  commas is refused with its line.
- A refusal counts every line of the file, blank or not, and names the one that the bad row starts
  on. If the CSV goes wrong on a later line of that row, as after a quote that's never closed, it
  gives that line too. Text that isn't UTF-8 is named by its own line.
- In size, color and the other columns of choices, a blank cell is the choice "(none)", and so is one
  that says that, in any case. So rows that differ only in that way repeat a variant, and `none`
  doesn't find it. But a product whose rows give its brand as "(none)" and as "Fjell" is refused.

### The screen and the keys
- A choice's name goes on to further rows, and its counts go below it if they don't fit beside its
  last. A column is made wider if a name would be taller than it, so fewer columns may be in sight.
  A name is only cut if it wouldn't fit across the whole screen, in the rows that the choices have.
  A choice at the edge of a column that scrolls may be partly hidden, until I move to it.
- A grid's sizes and colors go on to further rows if the window is too narrow for them. If a size
  and a color are both too long, each gets half of the window, and is cut only if that's too little.
- The line under a grid only mentions the basket if that has some of the cursor's variant.
- If the help line is too long for the screen, it leaves out the last hints for where I am.
- A paste in a list goes into the search box as a new word, and the focus goes with it. As in the
  box, its line breaks become spaces. A paste is ignored while a product or the basket is open.
- Outside a grid or the basket, `+` and `-` are typed.
- Esc in the basket goes back to the product that was open, if one was. Ctrl-R closes both, and sends
  the selection to the top. The basket stays open when its last entry goes.
- Any other key, or a click that ticks a choice, takes Ctrl-Q's warning back.
- A message stays until the next key, but I can move around the basket without losing it. If it's
  too long for the window, Page Down shows the rest.

### Reloading, selling and undoing
- A reload knows ticks and entries by their names, and a column of choices by its heading. A tick
  stays while any row has its choice, in stock or not. I'm told of each tick that's dropped, each new
  price, and each entry that's cut down or taken out.
- A name that's only spelled another way, such as "Medium" for M, doesn't stop a sale, and nor does a
  dropped tick. An undo goes ahead even if its reload changes the basket.
- After a reload or an undo, the selection stays on its product, if that's listed.
- Enter in an empty basket doesn't reload, and nor does F9 with no sale to undo.
- If a sale or an undo can't be made, I'm told why, or how many variants the file has lost. The basket
  or the sale stays, and the key tries afresh.
- A file that nobody has permission to write is read-only, even for an administrator.
- A sale or an undo waits up to 10 seconds for another counter to finish saving, and then says that
  it's busy.
- Only the digits of a stock are rewritten. It loses any leading zeros, so `010` becomes `9`, and `10`
  after an undo. `-0` loads as 0, and loses its minus sign too. Quotes, spaces and a plus sign stay.
- An undo puts the goods back on the shelf, and not in the basket. It's refused if a variant is gone,
  or if a stock would be too large for the file to be loaded.
- An Enter that sells nothing leaves the sale before it to be undone. But there's none to undo after
  a sale that the catalog couldn't tell about, or once a bug has interrupted a save.
- After an undo that the catalog couldn't tell about, F9 goes by the stock of the sale's variants. If
  that's as it was before the try, it undoes the sale. If it's as the try would have left it, the
  undo counts, with rule 14's warning, and nothing is written. That's so even if the file has fewer
  variants, which I'm told too. Otherwise I'm told to correct the file by hand.
- Keys that were typed ahead are also ignored if any reload changes the basket, and after "There's
  nothing to sell" or "There's no sale to undo". They count after a failed F5, and after a sale or an
  undo that simply succeeds or only drops a tick. So Enter and F9 typed together sell and undo.
