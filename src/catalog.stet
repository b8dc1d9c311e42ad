// What the shop sells: products, their variants, and the attributes that tell variants apart.

pub type Money = Decimal(2)

pub data Catalog { attributes: List<Attribute>, products: List<Product> }

// Something to tick, such as size, color or brand. Its `labels` are in the order that they're
// shown.
pub data Attribute { name: Text, labels: List<Text> }

pub data Product { name: Text, description: Text = "", variants: List<Variant> }

pub data Variant {
  // For each of the catalog's attributes, the position of this variant's label.
  values: List<Size>,
  price: Money,
  stock: Size,
  sku: Text = "",
  // All that typed words are looked for in, including what comes from the product.
  search_text: Text = "",
}

// One label of one attribute, such as the color blue, given by their positions.
pub data Choice { attribute: Size, value: Size }
