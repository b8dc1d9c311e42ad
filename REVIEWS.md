# Reviews

## 2027-01-07, at 022372b
I drove the built program in tmux, at 80 by 24 unless it says otherwise. "The boots" are Puddle Rain
Boots in Green 10, on line 62 of a fresh copy of examples/outdoor.csv, where their stock is 4.

### Bugs
Both need unusual input. I found none in an everyday sale or undo.

1. **An undo writes a negative stock, and the file then can't be loaded.**
   - Input: sell all 4 of the boots. From outside, change that stock from `0` to `-0`, which the
     catalog loads as 0. Press F9.
   - Right: the stock is 4, as before the sale. Or else `-0` is refused, she's told why, and the
     file doesn't change.
   - Seen: "Undid the sale of 4 items for 159.80", and the stock in the file is `-4`. F5 refuses the
     file, and the catalog no longer starts on it: "line 62: the stock should be a whole number, 0
     or more, but is -4".
2. **"XX-Small" and "3X-Large" aren't known as XXS and 3XL, though "XX-Large" is known as XXL.**
   - Input:

         product,size,color,price,stock
         Tee,XXS,Blue,10,1
         Parka,XX-Small,Blue,20,1
         Vest,3XL,Blue,30,1
         Coat,XXL,Blue,40,1
         Hat,XX-Large,Blue,40,1

   - Right: `xxs` lists Tee and Parka, `3x-large` lists Vest, and the sizes are XXS 2, XXL 2 and
     3XL 1. README.md says "Any spelling will do", and NOTES.md that spellings of a size are the same
     and that sizes go from XXXS to 5XL.
   - Seen: `xxs` lists only Tee. `3x-large` and `tee xx-small` say "Nothing fits." XX-Small is a
     choice of its own, after 3XL. But `xxl` does list both Coat and Hat.

### For the owner to decide
README.md or NOTES.md allows each of these. I saw each happen, and each could hurt.

1. **An F9 that's meant for a sale that failed undoes the customer before.** Sell 2 boots. Put a
   Wool Beanie in the basket, and press Enter while another counter's save is stuck. The screen
   stands still, the card is declined, and she presses F9. The sale ends as "busy", and the waiting
   F9 then undoes the boots' sale. The file has 4 boots and the rail has 2. The message names only
   a count and a total, and no key takes an undo back.
2. **An undo can leave more stock than there ever was.** Sell 2 boots, save an older copy of the
   file over it, and press F9. The stock is 6, with no warning, where the ticket says that it "goes
   back to what it was before the sale". This is NOTES.md's open question.
3. **A sale can be undone twice,** against rule 13. Sell 2 boots. The undo is saved, but the disk
   then fails while the file is edited, so she's told to check the stock. Another counter sells 2
   boots, and she presses F9. It says "Undid the sale", and the file has 4 where the rail has 2.
4. **A sale during another program's save can lose the rest of the file,** and not just that edit. A
   program rewrites the file in place, and has got to the end of line 20 when she sells Harbor Rain
   Jacket in Red M. It says "Sold". Once that program has finished, the file has 20 of its 68 lines.
5. **A key that's pressed during a slow save wipes rule 15's warning.** Press F9 twice while the
   disk is slow, and then fails once the new file is in place. All that's left on the screen is
   "There's no sale to undo."
6. **A sale that wasn't saved can count.** The disk fails before her sale of 2 boots is in place, and
   meanwhile the stock is lowered by 2 from outside. It says "Sold", with the warning of a power
   cut, and the stock is 2 where 0 are left.
7. **A hard link keeps the stock from before a sale,** with no warning. So a counter that opens the
   file by that name would sell the same goods again.
8. **README.md's limits on typing a size hide goods that are in stock.** `small pack` finds no Small
   Pack that has a blank size, if the file has an S. `eu 42` misses EU42, if the file has both.

### What I tried that held
- **The undo:** the ticket's cases 1, 2 and 4 to 6, F9 twice, and F9 in a grid and in the basket.
  Before F9, the file was emptied, cut short, removed, reordered, respelled, or given other columns
  and another separator. It was also reached by a symbolic link that was pointed elsewhere, and its
  folder was replaced.
- **The bytes of a sale and its undo:** CR LF, a byte-order mark, tabs, cells of several lines,
  quoted or padded stocks, and the largest price and stock. A sale from a pipe is refused.
- **Races:** four counters made 400 sales and 200 undos on one row, through three paths, and the
  stock was exact. In 15 races for the last one, just one counter sold it each time.
- **Faults, injected by strace:** an error or a kill on either side of an undo's rename, and errors
  after a sale's. The file was whole each time, and the message was true of it, except as above.
- **The screen:** 80 by 14, 40 by 14, resizing from 1 by 1 to 300 by 80, a click behind a window,
  and names with Japanese or control characters.
- **Size:** a load, a sale and an undo each took under a second with 120,000 variants, with 100,000
  in one product, and with 150 columns. With 120,000, a search of ten words took about 0.2 s a key.
  Pasting 2,000 words and pressing F5 took nearly a minute, which no real search would ask.

## 2027-01-07, a second review, at 147872b
The code is as it was above, so those two bugs are still open, and I didn't repeat that review's
cases. I drove the built program in a terminal of 80 by 24, or larger for the files and the sizes.
Each small file below has the headings `product,size,color,price,stock`, unless it says otherwise.

### Bugs
I found none that loses data or gets a sale's stock or total wrong.

1. **A typed size finds another size, if the file writes its own with typographic punctuation.**
   - Input: type `1-2` with this file, whose first size has an en dash.

         Kids Sock,1–2,Blue,10,1
         Hose,1/2,Blue,10,1

   - Right: Kids Sock is listed, as it is when the file has no Hose, and Hose isn't. By rule 7 all
     that's listed is in that very size, and NOTES.md gives 1/2 and 1-2 as sizes that are told apart.
   - Seen: Hose alone is listed, with no warning, and `sock 1-2` says "Nothing fits."
   - Likewise, with the sizes `6’` and `6”`, typing `6"` lists only the goods in 6’. With `−3.00`
     (U+2212) and `+3.00`, typing `-3.00` lists only the +3.00 lens.
2. **A click moves the columns from under the mouse, so the next click ticks something else.**
   - Input: with this file, press Down, and Right five times. Brand is now the leftmost column in
     sight. Click Fjell, and click the same spot again to untick it.

         product,size,color,price,stock,brand,fabric,fit,season
         A,M,Red,10,1,Fjell,Wool,Slim,Winter
         B,L,Blue,10,1,North,Silk,Loose,Summer

   - Right: nothing is ticked. README.md says that a click ticks or unticks a choice, and the column
     was already in full sight.
   - Seen: the first click scrolls back by two columns, and the second ticks a size. The title says
     "brand: Fjell · Size: M".
3. **Sizes with fractions are out of order.**
   - Input: a cap in the hat sizes 7, 7 1/8, 7 1/4, 7 3/8 and 7 1/2.
   - Right: that order, since NOTES.md says that numbers go by value.
   - Seen: the choices are 7, 7 1/2, 7 1/4, 7 1/8, 7 3/8. Written with one character for each
     fraction, they're 7, 7¼, 7½, 7⅛, 7⅜. Also, `.5` comes after 62, and "1,000 m" before "2 m".
4. **Turkish names that differ only in case aren't the same.**
   - Input:

         Mont,M,Kırmızı,10,1
         Mont,M,KIRMIZI,12,1
         Bere,M,KIRMIZI,10,1

   - Right: the file is refused at line 3, as it is with Red and RED. NOTES.md says that names and
     labels that differ only in case are the same.
   - Seen: it loads, with two choices for the one color, and ticking Kırmızı hides Bere. "Işık Mont"
     and "IŞIK MONT" are two products, too.

### For the owner to decide
README.md or NOTES.md allows each of these, or doesn't say. I saw each happen, and each could hurt.

1. **A size that the file lacks lists other sizes, and not "Nothing fits."** With only a Boot in 9.5,
   `boot 9` lists it. With only a Merino Tee in L, `tee m` lists it. With only a lens in -2.00,
   `+2.00` lists it. Only the "In stock" column shows that it's another size.
2. **A color in a description passes for the variant's own.** A Shell that "Also comes in blue" is
   sold out in Blue M at 89.00, and in stock in Red M at 49.00. `blue shell medium` lists it at 49.00,
   and doesn't say that the blue one is sold out. This is the very question that SPEC.md begins with.
3. **The basket's cursor moves to another entry after a reload.** Put a Wool Beanie in the basket in
   each of Blue, Gray and Red, and move to Gray. Set Blue's stock to 0 from outside, and press F5 and
   then `-`. Red is taken out, and Gray stays. The cursor in the results does follow its product.
4. **F5 on a half-saved file takes entries out of the basket for good.** Put 2 Puddle Rain Boots in
   the basket, and press F5 while the file has only its first 20 lines. Once the file is whole again,
   F5 doesn't bring them back.
5. **An invisible character makes a second choice that looks like the first.** If one row's Blue is
   followed by a zero-width space, as a paste from a web page may leave, there are two choices
   "Blue", each with some of the products.

### What I tried that held
- **Odd files:** a stock with a plus sign or no-break spaces, a CR or U+2028 inside a cell, a quoted
  heading after a byte-order mark, bars, no last line break, and a price of 0. Each sale changed only
  the digits, and each undo restored every byte. Lone CRs as line ends, UTF-16, `sep=,`, a bare inch
  mark, trailing NULs, an unclosed quote and the same file twice over were each refused with a line.
- **Saving:** a sale keeps the file's owner, group, mode, ACL and extended attributes, and works with
  a name of 255 bytes. Over a limit on file size it says "Nothing was sold", and leaves the file as
  it was, with nothing beside it. It doesn't make a removed file again.
- **Typing ahead of a new price:** two Enters, 6,000 Enters, Enter and F9, and Enter held for 8
  seconds sold nothing. Nor did a second Enter during the reload of 120,000 variants.
- **The terminal:** Ctrl-Z and `fg` keep the basket. SIGTERM ends the program with the file as it
  was, and closing the terminal ends it too. But if the file is replaced by a named pipe, Enter hangs
  and Ctrl-C doesn't end it. No shop is likely to do that.
- **Random use:** 72,000 keys, clicks, wheel turns and resizes, mixed with replacing the file by
  others with different columns, odd names and the largest figures. They made about 350 sales, and
  the program never ended early or showed a panic. I didn't check the stock in these runs.
- **Words:** ø, ł, ı, ß, œ, full-width letters and soft hyphens are found by their plain spellings.
- **Size:** 120,000 variants with a 300-word description for each product (46 MB) load in about a
  second, and a sale or an undo takes under 1.5 s. A key in the search box takes about 0.4 s, and
  memory peaks at 2 GB. A column with 20,000 different long values was quicker than that.
