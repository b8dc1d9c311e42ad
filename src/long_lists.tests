// Shops whose lists scroll and whose counts take up room, on screens of everyday sizes.
import ./counter { Counter, between, squeezed }
import ./keys { down, end, escape, home, page_down, page_up, right, up }
import ./shops { outdoor }

// In the order that they're shown.
const colors: List<Text> = [
  "Beige", "Black", "Blue", "Bordeaux", "Brown", "Gray", "Green", "Navy", "Red", "Yellow",
]

type Width = Int where 40 <= it <= 100
type Height = Int where 16 <= it <= 30

table Amount | products: Int {
  one        | 1
  dozen      | 12
  hundred    | 120
}

// Each product comes in one color, and is named after its price.
fn shop_file(amounts: [Amount; 10]) -> Text {
  var file = "product,size,color,price,stock,brand,fabric\n", price = 0
  for at, color in colors {
    for _ in 0..amounts[at].products {
      price += 1
      file.add("Hat {price},M,{color},{price},1,,\n")
    }
  }

  file
}

test "the choice under the cursor shows its name, and the count that ticking it gives" (
  amounts: [Amount; 10],
  is_ticked: [Bool; 10],
  width: Width,
  height: Height,
) {
  var counter = Counter(shop_file(amounts), (width, height)), listed = 0
  counter.press("{down}{right}")
  for at, color in colors {
    gain = amounts[at].products
    count = (listed + gain).with_commas()
    expect counter.highlighted()
      == if listed == 0 { "[ ] {color} {count}" } else { "[ ] {color} (+{gain}) {count}" }

    if is_ticked[at] {
      counter.press(" ")
      listed += gain
      expect counter.highlighted() == "[x] {color}"
      expect counter.frame.text().contains("╭ {count} of ")
    }

    counter.press(down)
  }
}

// Each key, and how far it moves the selection. How far a page is depends on the screen.
table Move  | key: Str  | rows: Int? {
  up        | up        | -1
  down      | down      | 1
  page_up   | page_up   | none
  page_down | page_down | none
  home      | home      | -9999
  end       | end       | 9999
}

type Moves = List<Move> where it.size <= 8

test "however far the products scroll, a row has its own price and color, and opens its own grid" (
  amounts: [Amount; 10],
  moves: Moves,
  width: Width,
  height: Height,
) {
  var color_of = List<Text>()
  for at, color in colors { color_of.grow_by(amounts[at].products, color) }

  var counter = Counter(shop_file(amounts), (width, height)), number = 1
  counter.press("\r")
  for move in moves {
    counter.press(move.key)
    number = if move.rows is some(rows) {
      (number + rows).clamp(1, color_of.size)
    } else {
      counter.highlighted().words().get(1)?.to_int() else panic("a hat is selected")
    }

    color = color_of[number - 1]
    expect counter.highlighted() == "Hat {number} {number}.00 {color} M"
    counter.press("\r")
    expect counter.window("Hat {number}").rows.any(row => row.contains("{color}, M: {number}.00,"))
    counter.press(escape)
  }
}

data Hat { name: Text, price: Int }

// What a suggestion says, and what following it should leave in the list, the boxes and the title.
data Way {
  action: Text,
  hats: List<Hat>,
  words: List<Text>,
  limit: Text = "500",
  ticks: Text = " · Color: Red",
}

// Makes a search that finds nothing, in a shop where each filter keeps out hats of its own, so that
// no two suggestions say or do the same thing. `counts` says how many each word keeps out.
fn stuck(counts: [Int], size: (Int, Int)) -> (Counter, List<Way>) {
  words = List.filled_by(counts.size, at => "w{at}x")
  var file = "product,size,color,price,stock,description\n", ways = List<Way>()
  for at, word in words {
    others = words.filter(other => other != word)
    hats = List.filled_by(counts[at], number => Hat { name: "H{at}.{number}", price: at + 1 })
    for hat in hats {
      file.add("{hat.name},M,Red,{hat.price},1,{others.join(" ")}\n")
    }

    ways.push(Way { action: "Drop “{word}”", hats, words: others })
  }

  query = words.join(" ")
  file.add("Blue,M,Blue,7,1,{query}\nDear,M,Red,600,1,{query}\nDearer,M,Red,700,1,{query}\n")
  (blue, dear) = (Hat { name: "Blue", price: 7 }, Hat { name: "Dear", price: 600 })
  dearer = Hat { name: "Dearer", price: 700 }
  ways.push(Way { action: "Drop Color: Red", hats: [blue], words, ticks: "" })
  ways.push(Way { action: "Drop the max price", hats: [dear, dearer], words, limit: "any" })
  ways.push(Way { action: "Raise the max price to 600.00", hats: [dear], words, limit: "600.00" })

  var counter = Counter(file, size)
  counter.press("{down}{right}{down} ")
  counter.paste(query)
  counter.press("\t500\r")
  (counter, ways)
}

fn Way.row(self) -> Text {
  count = if @hats.size == 1 { "1 product" } else { "{@hats.size} products" }
  squeezed("{count} {@action} {@hats.map(hat => "{hat.name} {hat.price}.00").join(", ")}")
}

// Goes down the whole list, and returns the ways in the order that it has them.
fn Counter.read_ways(edit self, ways: [Way]) -> List<Way> {
  var listed = List<Way>()
  for _ in ways {
    row = @highlighted()
    listed.push(ways.first_where(way => way.row() == row) else panic("{row} isn't a suggestion"))
    @press(down)
  }

  expect Set.of(listed.map(way => way.action)).size == ways.size
  expect listed.map(way => -way.hats.size).is_sorted()
  listed
}

// Each row in sight has to be the one that's so far from the cursor, and only the first is green.
fn Counter.check_rows_in_sight(self, listed: [Way], cursor: Int) {
  panel = @results()
  (_, cursor_y) = @highlighted_places()[0]
  runs = @frame.runs()
  for at, row in panel.rows[2..] {
    y = panel.top + 2 + at
    position = cursor + y - cursor_y
    expect squeezed(between(row, 0, panel.width - 1)) == listed[position].row()
    expect runs[y].any(run => run.style.color == :green) == (position == 0)
  }
}

fn Counter.check_following(edit self, way: Way) {
  expect @highlighted() == way.row()
  @press("\r")
  expect @query() == way.words.join(" ") and @window("Max price").text() == way.limit
  title = @results().title
  expect title.starts_with("{way.hats.size} of ") and title.cut_text(" products").1 == way.ticks
  for hat in way.hats {
    expect @highlighted().starts_with("{hat.name} {hat.price}.00 ")
    @press(down)
  }
}

type HatCount = Int where 0 <= it <= 3
type HatCounts = List<HatCount> where 1 <= it.size <= 16
type WideEnough = Int where 80 <= it <= 100

test "however the suggestions scroll, each row says what it brings back, and Enter gives that" (
  counts: HatCounts,
  moves: Moves,
  clicked_row: u8?,
  width: WideEnough,
  height: Height,
) {
  set_time_limit(120s)
  var (counter, ways) = stuck(counts, (width, height))
  listed = counter.read_ways(ways)
  var cursor = listed.size - 1
  for move in moves {
    counter.press(move.key)
    cursor = if move.rows is some(rows) {
      (cursor + rows).clamp(0, listed.size - 1)
    } else {
      listed.find_where(way => way.row() == counter.highlighted()) else panic("one is selected")
    }

    counter.check_rows_in_sight(listed, cursor)
  }

  if clicked_row is some(pick) {
    panel = counter.results()
    y = panel.top + 2 + pick % (panel.rows.size - 2)
    cursor += y - counter.highlighted_places()[0].1
    counter.click(panel.left, y)
  }

  counter.check_following(listed[cursor])
}

test "each of forty suggestions is shown in its place, and gives what it says" {
  set_time_limit(120s)
  counts = List.filled_by(37, at => at % 4)
  var (reader, ways) = stuck(counts, (80, 24))
  listed = reader.read_ways(ways)
  for position, way in listed {
    var (counter, _) = stuck(counts, (80, 24))
    counter.press(down.repeat(position))
    counter.check_rows_in_sight(listed, position)
    counter.check_following(way)
  }
}

test "the last suggestion of a list that has scrolled is followed" {
  query = "harbor rain jacket blue medium fjell shell taped seams"
  var counter = Counter(outdoor())
  counter.press("{query}\t100\r")
  expect not counter.frame.text().contains("Drop the max price")
  counter.press(down.repeat(9))
  expect counter.highlighted() == "0 products Drop the max price"
  counter.press("\r")
  expect counter.window("Max price").text() == "any" and counter.window("Search").text() == query
}
