// Types colors in shops whose descriptions mention them.
import ./app { App }
import ./counter { Counter, squeezed }
import ./load

const shop = """
  product,size,color,price,stock,description
  Shell,M,Blue,89.00,0,Also comes in blue
  Shell,M,Red,49.00,1,
  Blue Ridge Vest,M,Red,30.00,1,
  Parka,M,Navy Blue,120.00,2,
  Smock,M,Red,60.00,1,Navy trim and a bluebird print
  """

test "a color that's sold out isn't made up for by a description" {
  var counter = Counter(shop, (80, 24))
  counter.press("blue shell medium")
  expect counter.window("0 of 4 products").rows.map(row => squeezed(row)) == [
    "Nothing in stock fits. Sold out: Shell",
    "Loosening a filter would bring back:",
    "2 products Drop “shell” Blue Ridge Vest 30.00, Parka 120.00",
    "1 product Drop “blue” Shell 49.00",
    "0 products Drop “medium”",
  ]
}

test "a color is found in a name, and any other word in a description too" {
  (query, names): (Str, List<Text>) = each(
    ("blue", ["Blue Ridge Vest", "Parka"]),
    ("NAVY", ["Parka"]),
    ("trim", ["Smock"]),
    ("bluebird", ["Smock"]),
    ("blu", ["Shell", "Blue Ridge Vest", "Parka", "Smock"]),
  )

  expect listed(shop, query) == names
}

fn listed(file: Str, query: Str) -> List<Text> {
  var app = App.new(load.from_csv(file))
  app.set_query(query)
  app.results.listings.map(listing => app.catalog.products[listing.product].name)
}
