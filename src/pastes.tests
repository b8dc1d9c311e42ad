// Pastes generated text in each part of the screen, and compares that with a paste in the search
// box.
import ./counter { Counter }
import ./keys { down, reset, right }
import ./shops { outdoor }

const shop = "product,size,color,price,stock,sku\nCap,M,Blue,10,1,C-1\nHat,L,Red,20,1,H-2"

// `$` and `/` are shortcuts in a list, if they're typed.
table Piece | text: Str {
  word      | "hat"
  sku       | "C-1"
  comma     | ","
  space     | " "
  tab       | "\t"
  lf        | "\n"
  cr        | "\r"
  crlf      | "\r\n"
  dollar    | "$"
  slash     | "/"
  control   | reset
  accent    | "é"
}

type Pieces = List<Piece> where it.size <= 8

// What's in the box before the paste. `start` is what the pasted text should come after.
table Query | typed: Str | start: Str {
  nothing   | ""         | ""
  fits      | "blue"     | "blue "
  has_space | "blue "    | "blue "
  too_much  | "blue red" | "blue red "
}

// The results are suggestions if nothing fits.
type Place = first_result | second_result | sizes | colors

fn Place.keys(self) -> Text {
  match self {
    :first_result => "\r"
    :second_result => "\r{down}"
    :sizes => down
    :colors => "{down}{right}"
  }
}

fn text_of(pieces: [Piece]) -> Text { pieces.map(piece => piece.text).join("") }

test "a paste in any list does what it would in the search box, as a new word" (
  query: Query,
  place: Place,
  pieces: Pieces,
) {
  var in_list = Counter(shop), in_box = Counter(shop)
  in_list.press("{query.typed}{place.keys()}")
  expect not in_list.is_in_search_box()
  in_list.paste(text_of(pieces))
  in_box.press(query.start)
  in_box.paste(text_of(pieces))
  expect in_list.is_in_search_box() and in_list.frame.text() == in_box.frame.text()

  // The next key goes after the pasted text.
  in_list.press("x")
  in_box.press("x")
  expect in_list.frame.text() == in_box.frame.text()
}

test "a paste is ignored while a product is open" (pieces: Pieces) {
  var counter = Counter(shop)
  counter.press("blue\r")
  listed = counter.frame.text()
  counter.press("\r")
  opened = counter.frame.text()
  counter.paste(text_of(pieces))
  expect counter.frame.text() == opened
  counter.press("\r")
  expect counter.frame.text() == listed and not counter.is_in_search_box()
}

test "a paste in the price box stays there" {
  var counter = Counter(shop)
  counter.press("hat\t")
  counter.paste("15\n")
  expect counter.window("Max price").text() == "15" and counter.window("Search").text() == "hat"
}

test "a paste in a list is another word in the search box" {
  var counter = Counter(outdoor())
  counter.press("blue\r")
  counter.paste("1002-BLU-M")
  expect counter.is_in_search_box() and counter.window("Search").text() == "blue 1002-BLU-M"
  expect counter.window("1 of 12 products").text()
    == "Product Price In stock Summit Rain Jacket 189.00 Blue M"
}
