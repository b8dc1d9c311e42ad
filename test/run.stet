// Types into the built program, PROGRAM, on a terminal of its own, and checks what it draws.
// The catalog has 120,000 variants, so this also shows that a large shop's can be searched, and
// sold from at two counters at once, which then both undo their sales.
import exec
import io
import net
import settings
import tasks
import extra/tui

// A script can't import src/keys.tests.
const down = "\x1b[B"
const open_basket = "\x02"
const quit = "\x11"
const reset = "\x12"
const reload = "\x1b[15~"
const undo = "\x1b[20~"

// Plays the program's output on `screen`, which is a terminal emulator, until that shows `text`.
fn wait_for(terminal: net.Conn, edit screen: tui.Pane, text: Str) {
  while not screen.frame(0).text().contains(text) {
    output = tasks.limit_waits(60s, () => terminal.next()) catch _ { none }
    _ = screen.push(output else panic("it didn't show {text}, but {screen.frame(0).text()}"))
  }
}

// Every tenth product is a rain jacket, and every hundredth has its blue medium in stock.
fn large_catalog() -> Text {
  var file = "product,size,color,price,stock,sku,category,brand,description\n"
  for number in 0..10_000 {
    name = if number % 10 == 0 { "Rain Jacket {number}" } else { "Shirt {number}" }
    details = "Kind {number % 30},Maker {number % 200},Made to last and easy to wash"
    for size in ["S", "M", "L", "XL"] {
      for color in ["Blue", "Red", "Green"] {
        stock = if size == "M" and color == "Blue" and number % 100 != 0 { 0 } else { 2 }
        price = 50 + number / 100
        file.add("{name},{size},{color},{price},{stock},{number}{color}{size},{details}\n")
      }
    }
  }

  file
}

type Counter { child: exec.Child, screen: tui.Pane }

fn Counter.start() -> Counter {
  program = settings.program("PROGRAM") else panic("PROGRAM isn't set")
  options = exec.Start {
    input: :terminal,
    output: :terminal,
    rows: 24,
    columns: 80,
    input_permit: exec.any_input(),
  }

  :started(child) = exec.start("{program} shop.csv", options) else panic("it didn't start")
  Counter { child, screen: tui.Pane.new(80, 24, 0) }
}

fn Counter.press(edit self, keys: Str, expected: Str) {
  terminal = Exec.stream(@child, :input) else panic("it has no terminal")
  terminal.add(keys.bytes)
  wait_for(terminal, edit @screen, expected)
}

fn Counter.quit(self) {
  terminal = Exec.stream(@child, :input) else panic("it has no terminal")
  terminal.add(quit.bytes)

  // Read to the end, since it can't end while the terminal's buffer is full.
  while tasks.limit_waits(60s, () => terminal.next()) is not none {}
  if not exec.wait_for_end(@child) is :exited(0) { panic("it didn't end cleanly") }
}

fn main() {
  file = large_catalog()
  io.save("shop.csv", file)
  var first = Counter.start(), second = Counter.start()
  steps = [
    ("", " 10,000 of 10,000 products"),
    ("blue rain jacket medium", " 100 of 10,000 products"),
    ("\t49", "Raise the max price to 50.00"),
    ("\r{down}\r", " 1 of 10,000 products"),  // Dropping the limit is the first suggestion.
    ("\r", "Blue, M: 50.00, 2 in stock"),
    ("{reset}blue m", " 100 of 10,000 products"),  // Every product has a "Maker", which m isn't.
  ]
  for (keys, expected) in steps { first.press(keys, expected) }

  // Reading the file takes so long that both have read it before either saves.
  first.press("{reset}9990blues\r\r+{open_basket}", "Total: 1 item for 149.00")
  second.press("", " 10,000 of 10,000 products")
  second.press("9990blues\r\r+{open_basket}", "Total: 1 item for 149.00")
  first.press("\r", "")
  second.press("\r", "Sold 1 item for 149.00")
  first.press("", "Sold 1 item for 149.00")
  sold = file.replace(",149,2,9990BlueS,", ",149,0,9990BlueS,")
  if io.read_text("shop.csv") != sold { panic("the file doesn't have just the two sales") }

  // The second Enter is typed before the new price is shown, so it sells nothing.
  first.press("{reset}9990reds\r\r+{open_basket}", "Total: 1 item for 149.00")
  repriced = sold.replace(",149,2,9990RedS,", ",150,2,9990RedS,")
  io.save("shop.csv", repriced)
  first.press("\r\r", "has a new price: 150.00")
  first.press("-", "The basket is empty.")
  second.press(reload, "Reloaded the file.")
  if io.read_text("shop.csv") != repriced { panic("an Enter that was typed ahead sold something") }

  first.press(undo, "")
  second.press(undo, "Undid the sale of 1 item for 149.00")
  first.press("", "Undid the sale of 1 item for 149.00")
  first.press(undo, "There's no sale to undo.")
  first.quit()
  second.quit()
  undone = repriced.replace(",149,0,9990BlueS,", ",149,2,9990BlueS,")
  if io.read_text("shop.csv") != undone { panic("the two sales weren't each undone once") }
}
