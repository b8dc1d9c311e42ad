// A slow model of a search, which is written from the spec and calls none of the program's code.

// With so few values, generated rows and steps often meet. Some sizes begin a word in a name, a
// SKU or another size, and some colors are in a brand or a description. The cases of each column
// are in the order that they're shown.
pub table Name | label: Str {
  coat         | "long coat"
  hat          | "merino hat 90"
  vest         | "small vest"
}

// `text` is what a word that isn't a size is looked for in.
pub table Fit     | label: Str | short: Str | long: Str | text: Str {
  small           | "S"        | "s"        | "small"   | "s small"
  medium          | "Medium"   | "m"        | "medium"  | "m medium"
  large           | "L"        | "l"        | "large"   | "l large"
  nine            | "9"        | "9"        | "(9)"     | "9"
  nine_and_a_half | "9.5"      | "9.5"      | "9,5"     | "9 5"
  medium_tall     | "M/Tall"   | "m/tall"   | "m-tall"  | "m tall"
}

pub table Hue | cell: Str {
  blue        | "blue"
  green       | "green"
  red         | "red"
  blank       | ""
}

pub table Brand | cell: Str {
  blue_peak     | "Blue Peak"
  fjell         | "Fjell"
  blank         | ""
}

pub table Fabric | cell: Str {
  silk           | "Silk"
  wool           | "Wool"
  blank          | ""
}

pub table Description | cell: Str {
  seams               | "Taped seams"
  trim                | "Red trim, wool lining"
  blank               | ""
}

pub table Sku | cell: Str {
  a           | "A-90"
  l           | "L-7"
  blank       | ""
}

// From the lowest up, which isn't their order as text.
pub table Price | cell: Str | shown: Str {
  low           | "9.5"     | "9.50"
  ten           | "10"      | "10.00"
  high          | "$10.01"  | "10.01"
  highest       | "1200"    | "1200.00"
}

pub type Stock = Int where 0 <= it <= 2

// One row of the file.
pub data Item {
  name: Name,
  size: Fit,
  color: Hue,
  price: Price,
  stock: Stock,
  sku: Sku,
  brand: Brand,
  fabric: Fabric,
  description: Description,
}

// The columns of choices.
pub table Column | title: Str {
  size           | "Size"
  color          | "Color"
  brand          | "Brand"
  fabric         | "Fabric"
}

pub fn Column.labels(self) -> List<Text> {
  match self {
    :size => Fit.all.map(size => label_for(size.label))
    :color => Hue.all.map(color => label_for(color.cell))
    :brand => Brand.all.map(brand => label_for(brand.cell))
    :fabric => Fabric.all.map(fabric => label_for(fabric.cell))
  }
}

pub fn Item.label(self, column: Column) -> Text {
  match column {
    :size => label_for(@size.label)
    :color => label_for(@color.cell)
    :brand => label_for(@brand.cell)
    :fabric => label_for(@fabric.cell)
  }
}

pub fn Item.is_same_variant(self, other: Item) -> Bool {
  @name == other.name and @size == other.size and @color == other.color
}

fn label_for(cell: Str) -> Text {
  if cell.is_empty() { "(none)" } else { cell }
}

// Each of the `items` has its product's details, whichever of its rows in the `file` gives them.
pub data Shop { file: Text, items: List<Item> }

// A file that has a variant twice, or two brands for a product, is refused. So the first is kept.
// Some blank colors are written as "(None)", which is the same.
pub fn Shop.of(generated: [Item]) -> Shop {
  var seen = Set<(Name, Fit, Hue)>()
  rows = generated.filter(row => seen.add((row.name, row.size, row.color)))
  var file = "product,Brand,size,color,description,price,stock,sku,Fabric\n", items = List<Item>()
  for row in rows {
    same = rows.filter(other => other.name == row.name)
    item = Item {
      ..row,
      brand: same.map(other => other.brand).first_where(it => it != :blank) else :blank,
      fabric: same.map(other => other.fabric).first_where(it => it != :blank) else :blank,
      description: same.map(other => other.description).first_where(it => it != :blank) else :blank,
    }

    brand = if row.brand is :blank { "" } else { item.brand.cell }
    fabric = if row.fabric is :blank { "" } else { item.fabric.cell }
    description = if row.description is :blank { "" } else { item.description.cell }
    color = if row.color is :blank and row.stock == 2 { "(None)" } else { row.color.cell }
    file.add("{row.name.label},{brand},{row.size.label},{color},\"{description}\",")
    file.add("{row.price.cell},{row.stock},{row.sku.cell},{fabric}\n")
    items.push(item)
  }

  Shop { file, items }
}

// In the order of their first rows.
pub fn Shop.names(self) -> List<Name> { Set.of(@items.map(item => item.name)).keys() }

pub type Spelling = short | long | shouted

// Words that find only the start of something, or that mustn't find anything.
pub table Fragment | typed: Str {
  start_of_name    | "mer"
  number           | "90"
  middle_of_word   | "oat"
  blank_label      | "none"
  two_fields       | "coat-taped"
}

pub type Term =
  | name(Name)
  | size(Fit, Spelling)
  | color(Hue)
  | brand(Brand)
  | fabric(Fabric)
  | description(Description)
  | sku(Sku)
  | fragment(Fragment)

// Returns one word, or "" for a blank cell.
pub fn Term.typed(self) -> Text {
  match self {
    :name(name) => name.name
    :size(size, :short) => size.short
    :size(size, :long) => size.long
    :size(size, :shouted) => "{size.long.upper_ascii()},"
    :color(color) => color.cell
    :brand(brand) => brand.cell.words().last() else ""
    :fabric(fabric) => fabric.cell
    :description(description) => description.cell.words().last() else ""
    :sku(sku) => sku.cell
    :fragment(fragment) => fragment.typed
  }
}

pub type Field = name | size | color | brand | fabric | description | sku

// Most lists of terms find nothing, so this gives some that are true of one of the rows.
pub fn Shop.describe(self, pick: u8, fields: [Field]) -> List<Term> {
  if @items.is_empty() { return [] }
  item = @items[pick % @items.size]
  fields.map(field => match field {
    :name => Term.name(item.name)
    :size => Term.size(item.size, :long)
    :color => Term.color(item.color)
    :brand => Term.brand(item.brand)
    :fabric => Term.fabric(item.fabric)
    :description => Term.description(item.description)
    :sku => Term.sku(item.sku)
  })
}

// What a typed word asks for.
type Wish = size(Fit) | color(Text) | start(Text)

// A word is a size or a color only if some row has it, in stock or not.
fn Term.wish(self, shop: Shop) -> Wish {
  if self is :size(size, _) and shop.items.any(item => item.size == size) { return :size(size) }
  word = plain(@typed())
  if shop.items.any(item => item.color.cell == word) { :color(word) } else { :start(word) }
}

fn plain(text: Str) -> Text {
  punctuation = ascii_set("/-.,() ")
  text.lower_ascii().split_in(punctuation).filter(word => not word.is_empty()).join(" ")
}

fn Wish.is_met_by(self, item: Item) -> Bool {
  match self {
    :size(size) => item.size == size
    :color(start) | :start(start) => {
      own = [item.size.text, item.color.cell, item.sku.cell]
      shared_by_product = [item.name.label, item.brand.cell, item.fabric.cell]
      own.any(text => begins_word(start, text))
        or shared_by_product.any(text => begins_word(start, text))
        or (self is :start(_) and begins_word(start, item.description.cell))
    }
  }
}

fn begins_word(start: Str, text: Str) -> Bool { " {plain(text)}".contains(" {start}") }

pub data Word { term: Term, typed: Text, wish: Wish }
pub data Tick { column: Column, label: Text }

// `terms` is all that's in the search box, including the repeats that aren't among the `words`.
pub data Request {
  terms: List<Term> = [],
  words: List<Word> = [],
  ticks: List<Tick> = [],
  limit: Price? = none,
}

// A product that's listed, with the variants that match.
pub data Found { name: Name, items: List<Item> }

pub fn Found.prices(self) -> (Price, Price) {
  prices = Price.all.filter(price => @items.any(item => item.price == price))
  (prices[0], prices[prices.size - 1])
}

pub fn Found.price_range(self) -> Text {
  (low, high) = @prices()
  if low == high { low.shown } else { "{low.shown}–{high.shown}" }
}

pub fn Request.fits(self, item: Item) -> Bool {
  item.stock > 0
    and Int(item.price) <= Int(@limit else item.price)
    and Column.all.all(
      column => @ticked(column).is_empty() or @ticked(column).has(item.label(column))
    )
    and @words.all(word => word.wish.is_met_by(item))
}

pub fn Request.ticked(self, column: Column) -> List<Text> {
  @ticks.filter(tick => tick.column == column).map(tick => tick.label)
}

pub fn Request.answer(self, shop: Shop) -> List<Found> {
  matching = shop.items.filter(item => @fits(item))
  products =
    shop.names().map(name => Found { name, items: matching.filter(item => item.name == name) })
  products.filter(found => not found.items.is_empty())
}

// Returns the column's choices, with the count for each that isn't ticked.
pub fn Request.choices(self, shop: Shop, column: Column) -> List<(Text, Int?)> {
  var choices = List<(Text, Int?)>()
  for label in column.labels() {
    after = @toggled(Tick { column, label })
    if @ticked(column).has(label) {
      choices.push((label, none))
    } else if shop.items.any(item => item.label(column) == label and after.fits(item)) {
      choices.push((label, after.answer(shop).size))
    }
  }

  choices
}

pub fn Request.sold_out(self, shop: Shop) -> List<Name> {
  gone = shop.items.filter(item => item.stock == 0 and @fits(Item { ..item, stock: 1 }))
  shop.names().filter(name => gone.any(item => item.name == name))
}

pub fn Request.toggled(self, tick: Tick) -> Request {
  ticks = if @ticks.has(tick) { @ticks.filter(other => other != tick) } else { @ticks + [tick] }
  Request { ..self, ticks }
}

// Two words that ask for the same thing are one filter.
pub fn Request.searching(self, shop: Shop, terms: [Term]) -> Request {
  var seen = Set<Wish>()
  words = terms.map(term => Word { term, typed: term.typed(), wish: term.wish(shop) })
  Request {
    ..self,
    terms,
    words: words.filter(word => not word.typed.is_empty() and seen.add(word.wish)),
  }
}

// The words are read again, and a tick stays if any row still has its choice.
pub fn Request.reloaded(self, shop: Shop) -> Request {
  ticks = @ticks.filter(tick => shop.items.any(item => item.label(tick.column) == tick.label))
  Request { ..@searching(shop, @terms), ticks }
}

pub type Filter = word(typed: Text) | ticks(Column) | limit
pub type Change = drop(List<Filter>) | raise_limit(Price)

pub fn Request.filters(self) -> List<Filter> {
  var filters = @words.map(word => Filter.word(word.typed))
  for tick in @ticks { filters.push_unique(:ticks(tick.column)) }
  if @limit is not none { filters.push(:limit) }
  filters
}

pub fn Request.changed(self, change: Change) -> Request {
  match change {
    :raise_limit(limit) => Request { ..self, limit }
    :drop(dropped) => {
      words = @words.filter(word => not dropped.has(:word(word.typed)))
      Request {
        terms: if words == @words { @terms } else { words.map(word => word.term) },
        words,
        ticks: @ticks.filter(tick => not dropped.has(:ticks(tick.column))),
        limit: if dropped.has(:limit) { none } else { @limit },
      }
    }
  }
}

// When nothing fits, all of these are suggested.
pub fn Request.single_changes(self, shop: Shop) -> List<Change> {
  raises = Price.all.map(price => Change.raise_limit(price))
  enough = raises.filter(raise => not @changed(raise).answer(shop).is_empty())
  enough.first_items(1) + @filters().map(filter => Change.drop([filter]))
}

// Up to five of these are suggested too. There are none if one filter is enough to drop.
pub fn Request.smallest_combinations(self, shop: Shop) -> List<Change> {
  filters = @filters()
  alone = filters.map(kept => (kept, @changed(:drop(filters.filter(other => other != kept)))))
  in_the_way = shop.items.filter(item => item.stock > 0).map(item => {
    alone.filter(((_, request)) => not request.fits(item)).map(((filter, _)) => filter)
  })

  fewest = in_the_way.map(set => set.size).min() else return []
  smallest = in_the_way.filter(set => set.size == fewest and fewest > 1)
  Set.of(smallest).keys().map(set => Change.drop(set))
}

// The spec doesn't say how ties are ordered, or which five combinations are chosen.
pub fn Request.check_suggested(self, shop: Shop, suggested: [Change]) {
  singles = @single_changes(shop)
  combinations = @smallest_combinations(shop)
  expect singles.all(change => suggested.has(change))
  expect suggested.all(change => singles.has(change) or combinations.has(change))
  expect suggested.size == singles.size + min(combinations.size, 5)
  expect Set.of(suggested).size == suggested.size
  expect suggested.map(change => -@changed(change).answer(shop).size).is_sorted()
}
