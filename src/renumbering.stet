// Where a catalog's products, choices and variants stand once the file has been read again. They're
// known by their names.
import ./catalog { Catalog, Choice, Place, color_attribute, size_attribute }
import ./naming

// Each list has the new position for each old one, or none if it's gone. `values` has such a list
// for each of the old attributes.
pub type Renumbering { products: List<Size?>, attributes: List<Size?>, values: List<List<Size?>> }

pub fn Renumbering.between(before: Catalog, after: Catalog) -> Renumbering {
  attributes = new_positions(before.attributes, after.attributes, each => naming.key(each.name))
  Renumbering {
    products: new_positions(before.products, after.products, each => naming.key(each.name)),
    values: List.filled_by(attributes.size, at => {
      labels: [Text] = if attributes[at] is some(now) { after.attributes[now].labels } else { [] }
      new_positions(before.attributes[at].labels, labels, label => naming.label_key(at, label))
    }),
    attributes,
  }
}

fn new_positions<T>(before: [T], after: [T], key: fn(T) -> Text) -> List<Size?> {
  var positions = Map<Text, Size>()
  for at, item in after { positions[key(item)] = at }
  before.map(item => positions.get(key(item)))
}

pub fn Renumbering.product(self, position: Size) -> Size? { @products[position] }

pub fn Renumbering.choice(self, choice: Choice) -> Choice? {
  Choice {
    attribute: try @attributes[choice.attribute],
    value: try @values[choice.attribute][choice.value],
  }
}

// A variant is known by its product, size and color. Its brand or its SKU may have changed.
pub fn Renumbering.place(self, place: Place, before: Catalog, after: Catalog) -> Place? {
  values = before.variant(place).values
  size = try @values[size_attribute][values[size_attribute]]
  color = try @values[color_attribute][values[color_attribute]]
  product = try @products[place.product]
  variant = try after.products[product].variants.find_where(each => {
    each.values[size_attribute] == size and each.values[color_attribute] == color
  })

  Place { product, variant }
}
