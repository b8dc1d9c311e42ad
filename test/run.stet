// Types into the built program, PROGRAM, on a terminal of its own, and checks what it draws.
// The catalog has 120,000 variants, so this also shows that a large shop's can be searched.
import exec
import io
import net
import settings
import tasks
import extra/tui

// Plays the program's output on `screen`, which is a terminal emulator, until that shows `text`.
fn wait_for(terminal: net.Conn, edit screen: tui.Pane, text: Str) {
  while not screen.frame(0).text().contains(text) {
    output = tasks.limit_waits(60s, () => terminal.next()) catch _ { none }
    _ = screen.push(output else panic("it didn't show {text}, but {screen.frame(0).text()}"))
  }
}

// Every tenth product is a rain jacket, and every hundredth has its blue medium in stock.
fn large_catalog() -> Text {
  var file = "product,size,color,price,stock,sku,category,brand,description\n"
  for number in 0..10_000 {
    name = if number % 10 == 0 { "Rain Jacket {number}" } else { "Shirt {number}" }
    details = "Kind {number % 30},Maker {number % 200},Made to last and easy to wash"
    for size in ["S", "M", "L", "XL"] {
      for color in ["Blue", "Red", "Green"] {
        stock = if size == "M" and color == "Blue" and number % 100 != 0 { 0 } else { 2 }
        price = 50 + number / 100
        file.add("{name},{size},{color},{price},{stock},{number}{color}{size},{details}\n")
      }
    }
  }

  file
}

fn main() {
  program = settings.program("PROGRAM") else panic("PROGRAM isn't set")
  options = exec.Start {
    input: :terminal,
    output: :terminal,
    rows: 24,
    columns: 80,
    input_permit: exec.any_input(),
  }

  io.save("shop.csv", large_catalog())
  :started(child) = exec.start("{program} shop.csv", options) else panic("it didn't start")
  terminal = Exec.stream(child, :input) else panic("it has no terminal")
  var screen = tui.Pane.new(80, 24, 0)
  steps = [
    ("", " 10,000 of 10,000 products"),
    ("blue rain jacket medium", " 100 of 10,000 products"),
    ("\t49", "Raise the max price to 50.00"),
    ("\r\x1b[B\r", " 1 of 10,000 products"),  // Dropping the limit is the first suggestion.
    ("\r", "Blue, M: 50.00, 2 in stock"),
    ("\x12blue m", " 100 of 10,000 products"),  // Every product has a "Maker", which m isn't.
  ]
  for (keys, expected) in steps {
    terminal.add(keys.bytes)
    wait_for(terminal, edit screen, expected)
  }

  terminal.add("\x11".bytes)

  // Read to the end, since it can't end while the terminal's buffer is full.
  while tasks.limit_waits(60s, () => terminal.next()) is not none {}
  if not exec.wait_for_end(child) is :exited(0) { panic("it didn't end cleanly") }
}
