# Notes

## Open questions about the spec
- **Is a price that equals the limit "under" it?** Here it is: a customer with 100 to spend can buy
  at 100.00. The box is called "Max price" to say so.
- **Can two colors be ticked at once?** Here they can, and either one will do. The count beside a
  second color is then the whole number of products after ticking it, not the number in that color.
- **What does the file look like?** The spec doesn't say. It's a CSV file with a row for each
  variant, since that's what a spreadsheet or a till can export.

## Rules that must always hold
1. A product is listed exactly when one single variant of it is in stock and satisfies every filter.
   A blue small and a red medium never add up to a blue medium.
2. The count beside a choice is exactly the number of products that I get by ticking it.
3. A price range covers only the matching variants, and both of its ends are prices that I can sell
   one of them at.
4. When nothing is left, I'm told what loosening each filter would bring back, and I get exactly
   that. If anything at all is in stock, some suggestion brings something back.
5. A product's grid shows each of its variants under its own size and color, with its own price and
   stock.
6. A file is loaded whole or refused with the line that's wrong. No row is dropped or guessed at.
