# Reviews

## 2027-01-07, at 022372b
I drove the built program in tmux, at 80 by 24 unless it says otherwise. "The boots" are Puddle Rain
Boots in Green 10, on line 62 of a fresh copy of examples/outdoor.csv, where their stock is 4.

### Bugs
Both need unusual input. I found none in an everyday sale or undo.

1. **An undo writes a negative stock, and the file then can't be loaded.**
   - Input: sell all 4 of the boots. From outside, change that stock from `0` to `-0`, which the
     catalog loads as 0. Press F9.
   - Right: the stock is 4, as before the sale. Or else `-0` is refused, she's told why, and the
     file doesn't change.
   - Seen: "Undid the sale of 4 items for 159.80", and the stock in the file is `-4`. F5 refuses the
     file, and the catalog no longer starts on it: "line 62: the stock should be a whole number, 0
     or more, but is -4".
2. **"XX-Small" and "3X-Large" aren't known as XXS and 3XL, though "XX-Large" is known as XXL.**
   - Input:

         product,size,color,price,stock
         Tee,XXS,Blue,10,1
         Parka,XX-Small,Blue,20,1
         Vest,3XL,Blue,30,1
         Coat,XXL,Blue,40,1
         Hat,XX-Large,Blue,40,1

   - Right: `xxs` lists Tee and Parka, `3x-large` lists Vest, and the sizes are XXS 2, XXL 2 and
     3XL 1. README.md says "Any spelling will do", and NOTES.md that spellings of a size are the same
     and that sizes go from XXXS to 5XL.
   - Seen: `xxs` lists only Tee. `3x-large` and `tee xx-small` say "Nothing fits." XX-Small is a
     choice of its own, after 3XL. But `xxl` does list both Coat and Hat.

### For the owner to decide
README.md or NOTES.md allows each of these. I saw each happen, and each could hurt.

1. **An F9 that's meant for a sale that failed undoes the customer before.** Sell 2 boots. Put a
   Wool Beanie in the basket, and press Enter while another counter's save is stuck. The screen
   stands still, the card is declined, and she presses F9. The sale ends as "busy", and the waiting
   F9 then undoes the boots' sale. The file has 4 boots and the rail has 2. The message names only
   a count and a total, and no key takes an undo back.
2. **An undo can leave more stock than there ever was.** Sell 2 boots, save an older copy of the
   file over it, and press F9. The stock is 6, with no warning, where the ticket says that it "goes
   back to what it was before the sale". This is NOTES.md's open question.
3. **A sale can be undone twice,** against rule 13. Sell 2 boots. The undo is saved, but the disk
   then fails while the file is edited, so she's told to check the stock. Another counter sells 2
   boots, and she presses F9. It says "Undid the sale", and the file has 4 where the rail has 2.
4. **A sale during another program's save can lose the rest of the file,** and not just that edit. A
   program rewrites the file in place, and has got to the end of line 20 when she sells Harbor Rain
   Jacket in Red M. It says "Sold". Once that program has finished, the file has 20 of its 68 lines.
5. **A key that's pressed during a slow save wipes rule 15's warning.** Press F9 twice while the
   disk is slow, and then fails once the new file is in place. All that's left on the screen is
   "There's no sale to undo."
6. **A sale that wasn't saved can count.** The disk fails before her sale of 2 boots is in place, and
   meanwhile the stock is lowered by 2 from outside. It says "Sold", with the warning of a power
   cut, and the stock is 2 where 0 are left.
7. **A hard link keeps the stock from before a sale,** with no warning. So a counter that opens the
   file by that name would sell the same goods again.
8. **README.md's limits on typing a size hide goods that are in stock.** `small pack` finds no Small
   Pack that has a blank size, if the file has an S. `eu 42` misses EU42, if the file has both.

### What I tried that held
- **The undo:** the ticket's cases 1, 2 and 4 to 6, F9 twice, and F9 in a grid and in the basket.
  Before F9, the file was emptied, cut short, removed, reordered, respelled, or given other columns
  and another separator. It was also reached by a symbolic link that was pointed elsewhere, and its
  folder was replaced.
- **The bytes of a sale and its undo:** CR LF, a byte-order mark, tabs, cells of several lines,
  quoted or padded stocks, and the largest price and stock. A sale from a pipe is refused.
- **Races:** four counters made 400 sales and 200 undos on one row, through three paths, and the
  stock was exact. In 15 races for the last one, just one counter sold it each time.
- **Faults, injected by strace:** an error or a kill on either side of an undo's rename, and errors
  after a sale's. The file was whole each time, and the message was true of it, except as above.
- **The screen:** 80 by 14, 40 by 14, resizing from 1 by 1 to 300 by 80, a click behind a window,
  and names with Japanese or control characters.
- **Size:** a load, a sale and an undo each took under a second with 120,000 variants, with 100,000
  in one product, and with 150 columns. With 120,000, a search of ten words took about 0.2 s a key.
  Pasting 2,000 words and pressing F5 took nearly a minute, which no real search would ask.
