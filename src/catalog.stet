// What the shop sells: products, their variants, and the attributes that tell variants apart.
import ./words { Vocabulary }

pub type Money = Decimal(2)

// Every catalog's attributes begin with these two, and any others describe a whole product.
pub const size_attribute = 0
pub const color_attribute = 1

// The label for a blank cell, as for the size of something that has none.
pub const blank_label = "(none)"

// A stock is a Size, and this is the largest that one can hold. A file with more doesn't load.
pub const max_stock = 1 << 56

pub data Catalog { attributes: List<Attribute>, products: List<Product>, vocabulary: Vocabulary }

// Something to tick, such as size, color or brand. Its `labels` are in the order that they're
// shown.
pub data Attribute { name: Text, labels: List<Text> }

pub data Product { name: Text, description: Text = "", variants: List<Variant> }

pub data Variant {
  // For each of the catalog's attributes, the position of this variant's label.
  values: List<Size>,
  price: Money,
  stock: Size,
  sku: Text = "",
  // All that typed words are looked for in, including what comes from the product.
  search_text: Text = "",
  // The product's description comes last in that, from this byte on, and a color's search stops
  // there. With a second text for the description, every other word would take two scans, which
  // made a search of 120,000 variants up to 45% slower.
  description_start: Size = 0,
  // The line of the file that its row starts on.
  line: Size = 0,
}

pub fn Variant.text_before_description(self) -> Str { @search_text.first_bytes(@description_start) }

// One label of one attribute, such as the color blue, given by their positions.
pub data Choice { attribute: Size, value: Size }

// One variant of one product, given by their positions.
pub data Place { product: Size, variant: Size }

pub spec fn Catalog.has_place(self, place: Place) -> Bool {
  place.product < @products.size and place.variant < @products[place.product].variants.size
}

pub fn Catalog.variant(self, place: Place) -> read Variant {
  @products[place.product].variants[place.variant]
}

pub fn Catalog.variant_count(self) -> Int { @products.sum(product => product.variants.size) }

pub fn Catalog.label(self, attribute: Size, value: Size) -> Str {
  @attributes[attribute].labels[value]
}

// Reads a price such as 89, 89.5, 89,50 or $89.50. A third decimal place is refused even if it's 0,
// since 1.250 and 1,250 mean over a thousand to some people.
pub fn parse_price(text: Str) -> Money? {
  number = text.trim_prefix("$").trim_prefix("€").trim_prefix("£").replace(",", ".")
  if not number.bytes.all(byte => byte.is_digit() or byte == '.') { return none }
  if number.cut('.').1 is some(decimals) and decimals.size > 2 { return none }
  Money.read(number)
}

test "a price may have a currency sign, and either decimal mark" {
  expect parse_price(each("89.5", "89,50", "$89.50", "€89,5", "089.50")) == 89.50
  expect parse_price(each("89", "89.")) == 89
}

test "a price is read to the cent" (whole: u32, number: u8) {
  cents = (Int(number) % 100).zero_pad(2)
  price = parse_price("{each("", "£")}{whole}{each(".", ",")}{cents}") else panic("it's a price")
  expect "{price}" == "{whole}.{cents}"
}

test "what's negative, ambiguous or too large isn't a price" {
  expect parse_price(each("", ".", "-1", "1e3", "1,250", "1.250", "1,250.00", "ten")) is none
  expect parse_price("9".repeat(20)) is none
}
