// The whole program as the assistant has it, for tests that only press keys and read the screen.
import io
import extra/term_ui as ui
import extra/tui
import ./app { App }
import ./keys { click_at, open_basket, pasted, reset }
import ./load
import ./shops { outdoor }
import ./view { Screen }

pub type Counter {
  screen: Screen,
  saves: view.SaveCount = view.SaveCount.new(),
  session: ui.Session,
  pub readonly frame: tui.Frame,
}

pub fn Counter.new(file: Str, size: (Int, Int) = (80, 24)) -> Counter {
  var counter = Counter {
    screen: Screen.new(App.new(load.from_csv(file)), "shop.csv"),
    session: ui.Session.new(size),
    frame: tui.Frame.new(size),
  }

  counter.press("")
  counter
}

// Puts the file on the test's disk, and opens it.
pub fn start(file: Str = outdoor()) -> Counter {
  io.save("shop.csv", file)
  Counter(file)
}

pub fn Counter.press(edit self, keys: Str) {
  @session.send_keys(keys)
  @frame = @session.render(
    (edit provider) => with ui.View = edit provider, view.Saves = edit @saves {
      view.show(edit @screen)
    }
  )
  _ = @session.take_hand_over()
}

// Returns the counter as it would be once these keys were pressed.
pub fn Counter.after(take self, keys: Str) -> Counter {
  @press(keys)
  self
}

// Sends one of the keys or clicks that something on the screen is waiting for.
pub fn Counter.send_active_event(edit self, pick: u8) {
  events = @session.active_events()
  @session.send_event(events[pick % events.size])
  @press("")
}

// Puts the Screen back afterward, as the event loop does if a key's handling panics at its end.
pub fn Counter.press_and_roll_back(edit self, keys: Str) {
  before = copy @screen
  @press(keys)
  @screen = before
  @press("")
}

pub fn Counter.paste(edit self, text: Str) { @press(pasted(text)) }

// Searches afresh, and opens the first product that's listed.
pub fn Counter.open(edit self, query: Str) { @press("{reset}{query}\r\r") }

pub fn Counter.add(edit self, query: Str, quantity: Int) {
  @open(query)
  @press("+".repeat(quantity))
}

pub fn Counter.sell(edit self) { @press("{open_basket}\r") }

pub fn with_two_boots() -> Counter {
  var counter = start()
  counter.add("puddle green 10", 2)
  counter
}

pub fn after_selling_two_boots() -> Counter {
  var counter = with_two_boots()
  counter.sell()
  counter
}

pub const undid_boots = "Undid the sale of 2 items for 79.90"

// All that's on the screen, with each run of spaces as one.
pub fn Counter.text(self) -> Text { squeezed(@frame.text()) }

pub fn Counter.shows(self, text: Str) -> Bool { @text().contains(text) }

// The selection or the cursor's cell, with each run of spaces as one.
pub fn Counter.highlighted(self) -> Text { squeezed(ui.highlighted_text(@frame)) }

// All that's in the search box, which may be more than is in sight.
pub fn Counter.query(self) -> Text { @screen.app.query }

pub fn Counter.has_quit(self) -> Bool { @session.has_quit() }

pub fn Counter.is_in_search_box(self) -> Bool { @session.focused_name() == "search" }

pub fn Counter.click(edit self, column: Int, row: Int) { @press(click_at(column, row)) }

// Returns the column and row where each row of the selection starts.
pub fn Counter.highlighted_places(self) -> List<(Int, Int)> {
  var places = List<(Int, Int)>()
  for y, runs in @frame.runs() {
    if runs.find_where(run => run.style.reverse) is some(at) {
      places.push((tui.row_width(runs[..at]), y))
    }
  }

  places
}

// What's inside a border. `left` and `top` are where its first row starts on the screen, and `rows`
// leaves out the blank ones at the end.
pub data Panel { title: Text, left: Size, top: Size, width: Size, rows: List<Text> }

pub fn Panel.text(self) -> Text { squeezed(@rows.join(" ")) }

// Returns the panels whose top edges aren't covered, from the top left.
pub fn Counter.panels(self) -> List<Panel> {
  lines = @frame.text().lines().map(line => line.char_list())
  var panels = List<Panel>()
  for y, line in lines {
    for x, char in line {
      if char != '╭' { continue }
      width = line[x + 1..].find('╮') else continue
      var rows = List<Text>()
      for below in lines[y + 1..] {
        if below.get(x) != '│' { break }
        rows.push(text_of(below[x + 1..x + 1 + width]).trim_end())
      }

      while rows.last() is some("") { _ = rows.pop() }
      title = text_of(line[x + 1..x + 1 + width]).replace("─", "").trim()
      panels.push(Panel { title, left: x + 1, top: y + 1, width, rows })
    }
  }

  panels
}

// Returns the panel that has this title, such as the window that's open over the others.
pub fn Counter.window(self, title: Str) -> Panel {
  @panels().first_where(panel => panel.title == title) else panic("{title} isn't open")
}

// Returns the panel of products or suggestions.
pub fn Counter.results(self) -> Panel { @panels().last() else panic("there are panels") }

// What's in that panel, without the products' headings.
pub fn Counter.result_text(self) -> Text {
  @results().text().trim_prefix("Product Price In stock ")
}

// Returns what a row has from one column of the screen up to another, without spaces around it.
pub fn between(row: Str, from: Int, to: Int) -> Text {
  chars = row.char_list()
  text_of(chars[min(from, chars.size)..min(to, chars.size)]).trim()
}

fn text_of(chars: [Char]) -> Text {
  var text = ""
  for char in chars { text.push_char(char) }
  text
}

pub fn squeezed(text: Str) -> Text { text.words().list().join(" ") }
