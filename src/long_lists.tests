// Shops whose lists scroll and whose counts take up room, on screens of everyday sizes.
import extra/term_ui as ui
import ./counter { Counter, down, escape, right, squeezed }

// In the order that they're shown.
const colors: List<Text> = [
  "Beige", "Black", "Blue", "Bordeaux", "Brown", "Gray", "Green", "Navy", "Red", "Yellow",
]

type Width = Int where 40 <= it <= 100
type Height = Int where 16 <= it <= 30

table Amount | products: Int {
  one        | 1
  dozen      | 12
  hundred    | 120
}

// Each product comes in one color, and is named after its price.
fn shop_file(amounts: [Amount; 10]) -> Text {
  var file = "product,size,color,price,stock,brand,fabric\n", price = 0
  for at, color in colors {
    for _ in 0..amounts[at].products {
      price += 1
      file.add("Hat {price},M,{color},{price},1,,\n")
    }
  }

  file
}

fn Counter.highlighted(self) -> Text { squeezed(ui.highlighted_text(@frame)) }

test "the choice under the cursor shows its name, and the count that ticking it gives" (
  amounts: [Amount; 10],
  is_ticked: [Bool; 10],
  width: Width,
  height: Height,
) {
  var counter = Counter(shop_file(amounts), (width, height)), listed = 0
  counter.press("{down}{right}")
  for at, color in colors {
    gain = amounts[at].products
    count = (listed + gain).with_commas()
    expect counter.highlighted()
      == if listed == 0 { "[ ] {color} {count}" } else { "[ ] {color} (+{gain}) {count}" }

    if is_ticked[at] {
      counter.press(" ")
      listed += gain
      expect counter.highlighted() == "[x] {color}"
      expect counter.frame.text().contains("╭ {count} of ")
    }

    counter.press(down)
  }
}

// Each key, and how far it moves the selection. How far a page is depends on the screen.
table Move  | key: Str  | rows: Int? {
  up        | "\x1b[A"  | -1
  down      | "\x1b[B"  | 1
  page_up   | "\x1b[5~" | none
  page_down | "\x1b[6~" | none
  home      | "\x1b[H"  | -9999
  end       | "\x1b[F"  | 9999
}

type Moves = List<Move> where it.size <= 8

test "however far the products scroll, a row has its own price and color, and opens its own grid" (
  amounts: [Amount; 10],
  moves: Moves,
  width: Width,
  height: Height,
) {
  var color_of = List<Text>()
  for at, color in colors { color_of.grow_by(amounts[at].products, color) }

  var counter = Counter(shop_file(amounts), (width, height)), number = 1
  counter.press("\r")
  for move in moves {
    counter.press(move.key)
    number = if move.rows is some(rows) {
      (number + rows).clamp(1, color_of.size)
    } else {
      counter.highlighted().words().get(1)?.to_int() else panic("a hat is selected")
    }

    color = color_of[number - 1]
    expect counter.highlighted() == "Hat {number} {number}.00 {color} M"
    counter.press("\r")
    expect counter.window("Hat {number}").rows.any(row => row.contains("{color}, M: {number}.00,"))
    counter.press(escape)
  }
}
