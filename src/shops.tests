// The shops that tests share, the file on a test's disk, and what a search finds in a file.
import io
import ./app { App }
import ./load

pub const small_shop = """
  product,size,color,price,stock,sku,Brand,description
  Harbor Rain Jacket,S,Blue,80,1,H1,Fjell,Taped seams
  Harbor Rain Jacket,M,Blue,85,0,H2,,
  Harbor Rain Jacket,M,Red,90,2,H3,,
  Harbor Rain Jacket,L,Red,95,7,H4,,
  Summit Rain Jacket,M,Blue,160,3,S1,Northway,
  Summit Rain Jacket,L,Green,99,1,S2,,
  Fleece,M,Blue,40,4,F1,Fjell,
  """

const outdoor_file: [u8] = embed "../examples/outdoor.csv"

pub fn outdoor() -> Text { outdoor_file.utf8() else panic("the example is UTF-8") }

pub fn with_boots_at(cells: Str) -> Text {
  outdoor().replace("10,Green,39.95,4", "10,Green,{cells}")
}

// A row that the example lacks, and its last row.
pub const sun_hat = "Sun Hat,M,Amber,25.00,2,1013-AMB-M,,,\n"
pub const red_beanie = "Wool Beanie,One size,Red,19.00,4,1012-RED-OS,,,\n"

pub fn saved_file() -> Text { io.read_text("shop.csv") }

// Changes the file from outside.
pub fn edit_file(before: Str, after: Str) {
  file = saved_file()
  expect file.contains(before)
  io.save("shop.csv", file.replace(before, after))
}

// Returns the names of the products that this query lists.
pub fn names_found(file: Str, query: Str) -> List<Text> {
  var app = App.new(load.from_csv(file))
  app.set_query(query)
  app.results.listings.map(listing => app.shelf.products[listing.product].name)
}
