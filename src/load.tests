import ./filters { Filters }
import ./listing

const header = "product,size,color,price,stock,brand,description,sku\n"

const shop = """
  Rain Jacket,L,red,90,1,,,RJ-7
  Cap,,Blue,10,5,,,
  rain jacket,Medium,Red,80,0,Fjell,Taped seams,
  Rain Jacket,M,Blue,85,2,FJELL,,
  """

fn found(query: Str) -> List<Text> {
  loaded = from_csv(header + shop)
  filters = Filters { words: words.parse(query, loaded.vocabulary) }
  listing.list_matches(loaded.products, filters).map(each_listing => {
    "{loaded.products[each_listing.product].name} {each_listing.prices.low}"
  })
}

test "spellings of a label are merged, and labels are sorted with blanks last" {
  expect from_csv(header + shop).attributes == [
    Attribute { name: "Size", labels: ["Medium", "L", "(none)"] },
    Attribute { name: "Color", labels: ["Blue", "red"] },
    Attribute { name: "brand", labels: ["Fjell", "(none)"] },
  ]
}

test "a product's rows needn't be together, and share its details" {
  [jacket, cap] = from_csv(header + shop).products else panic("there are two products")
  expect (jacket.name, jacket.description, cap.name) == ("Rain Jacket", "Taped seams", "Cap")
  expect jacket.variants.map(variant => (variant.values, variant.price, variant.stock))
    == [([1, 1, 0], 90, 1), ([0, 1, 0], 80, 0), ([0, 0, 0], 85, 2)]
}

test "words find a product's own text, or one variant's color, size and SKU" {
  expect found("fjell taped jacket") == ["Rain Jacket 85.00"]
  expect found("blue rain jacket medium") == ["Rain Jacket 85.00"]
  expect found("rj-7") == ["Rain Jacket 90.00"]
  expect found(each("blue large", "red medium", "blue rj-7")).is_empty()
}

test "a variant can't be given twice, however it's spelled" {
  expect from_csv("{header}{shop}\nRAIN JACKET,medium,blue,1,1,,,") fails Invalid {
    line: 6,
    problem: :repeated_variant(5),
  }
}

test "rows of one product can't disagree about it" {
  expect from_csv("{header}{shop}\nRain Jacket,S,Blue,1,1,Other,,") fails Invalid {
    line: 6,
    problem: :differs_in_product("brand"),
  }
}

test "a file may have no products" { expect from_csv(header).products.is_empty() }

table Cell | text: Str  | is_none: Bool {
  blank    | ""         | false
  lower    | "(none)"   | true
  capital  | "(None)"   | true
  shouted  | " (NONE) " | true
  bare     | "None"     | false
  named    | "Fjell"    | false
}

fn Cell.meant(self) -> Cell {
  if @is_none { :blank } else { self }
}

type Name = cap | hat
data Line { name: Name, size: Cell, color: Cell, brand: Cell }
type Lines = List<Line> where it.size <= 4

fn outcome(lines: [Line]) -> (Catalog?, Invalid?) {
  rows = lines.map(line => {
    "{line.name.name},{line.size.text},{line.color.text},1,1,{line.brand.text},,\n"
  })

  loaded = from_csv(header + rows.join("")) catch invalid { return (none, invalid) }
  (loaded, none)
}

// The whole catalogs are compared, so that covers choices, grids and what words find.
test "(none) loads just as a blank does, except that it disagrees with a brand" (lines: Lines) {
  for at, line in lines {
    disagrees = lines[..at].any(earlier => {
      earlier.name == line.name
        and earlier.brand != :blank
        and line.brand != :blank
        and earlier.brand.meant() != line.brand.meant()
    })

    if disagrees {
      expect outcome(lines).1 == Invalid { line: at + 2, problem: :differs_in_product("brand") }
      return
    }
  }

  blanked = lines.map(line => {
    Line { ..line, size: line.size.meant(), color: line.color.meant(), brand: line.brand.meant() }
  })

  expect outcome(lines) == outcome(blanked)
}

test "a brand of (none) disagrees with another, whichever comes first" {
  (first, second) = each(("(none)", "Fjell"), ("Fjell", "(none)"))
  file = "{header}Cap,S,Red,1,1,{first},,\nCap,M,Red,1,1,,,\nCap,L,Red,1,1,{second},,"
  expect from_csv(file) fails Invalid { line: 4, problem: :differs_in_product("brand") }
}

test "a name, a description or a SKU that says (none) is kept" {
  [item] = from_csv("{header}(None),M,Red,1,1,,(none),(NONE)").products else panic("there's one")
  expect (item.name, item.description, item.variants[0].sku) == ("(None)", "(none)", "(NONE)")
}
