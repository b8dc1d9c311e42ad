// A slow model of a search, which is written from the spec and calls none of the program's code.

// With so few values, generated rows and steps often meet. Some sizes begin a word in a name, or in
// another size.
pub table Name | label: Str {
  coat         | "long coat"
  hat          | "merino hat 90"
  vest         | "small vest"
}

// `text` is what a word that isn't a size is looked for in.
pub table Fit     | label: Str | short: Str | long: Str | text: Str {
  small           | "S"        | "s"        | "small"   | "s small"
  medium          | "Medium"   | "m"        | "medium"  | "m medium"
  large           | "L"        | "l"        | "large"   | "l large"
  medium_tall     | "M/Tall"   | "m/tall"   | "m-tall"  | "m tall"
  nine            | "9"        | "9"        | "(9)"     | "9"
  nine_and_a_half | "9.5"      | "9.5"      | "9,5"     | "9 5"
}

pub type Hue = blue | green | red
pub type Price = Int where 1 <= it <= 4
pub type Stock = Int where 0 <= it <= 2

pub data Item { name: Name, size: Fit, color: Hue, price: Price, stock: Stock }

pub type Spelling = short | long | shouted
pub type Term = name(Name) | size(Fit, Spelling) | color(Hue)

// What a typed word asks for.
pub type Wish = size(Fit) | start(Text)

pub fn Term.typed(self) -> Text {
  match self {
    :name(name) => name.name
    :color(color) => color.name
    :size(size, :short) => size.short
    :size(size, :long) => size.long
    :size(size, :shouted) => "{size.long.upper_ascii()},"
  }
}

// A word is a size only if some row has that size, in stock or not.
pub fn Term.wish(self, items: [Item]) -> Wish {
  if self is :size(size, _) and items.any(item => item.size == size) { return :size(size) }
  punctuation = ascii_set("/-.,()")
  :start(@typed().lower_ascii().split_in(punctuation).list().join(" ").trim())
}

fn Wish.is_met_by(self, item: Item) -> Bool {
  match self {
    :size(size) => item.size == size
    :start(start) => {
      [item.name.label, item.size.text, item.color.name].any(text => " {text}".contains(" {start}"))
    }
  }
}

pub data Request {
  words: List<(Text, Wish)> = [],
  sizes: List<Text> = [],
  colors: List<Text> = [],
  limit: Int? = none,
}

pub fn Request.fits(self, item: Item) -> Bool {
  item.stock > 0
    and @words.all(((_, wish)) => wish.is_met_by(item))
    and (@sizes.is_empty() or @sizes.has(item.size.label))
    and (@colors.is_empty() or @colors.has(item.color.name))
    and item.price <= (@limit else item.price)
}

// Returns a sorted line for each product that matches, with its price range.
pub fn Request.answer(self, items: [Item]) -> List<Text> {
  Name.all.filter_map(name => {
    prices = items.filter(item => item.name == name and @fits(item)).map(item => item.price)
    "{name.label} {try prices.min()}.00 {try prices.max()}.00"
  })
}

pub fn Request.toggled(self, attribute: Size, label: Text) -> Request {
  var next = copy self
  edit ticks = if attribute == 0 { next.sizes } else { next.colors }
  if ticks.has(label) { ticks.retain(tick => tick != label) } else { ticks.push(label) }
  next
}

// Keeps the first item of each product, size and color, since a file with two is refused.
pub fn distinct(items: [Item]) -> List<Item> {
  var seen = Set<(Name, Fit, Hue)>()
  items.filter(item => seen.add((item.name, item.size, item.color)))
}
