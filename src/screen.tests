// Presses generated keys, and compares all that's then on the screen with the slow model.
import extra/tui
import ./counter { Counter, Panel, between, squeezed }
import ./grid_model { Grid }
import ./keys { clear_box, down, escape, home, left, reset, right }
import ./model { Change, Column, Field, Filter, Found, Item, Price, Request, Shop, Term, Tick }

// There's a row for every choice, and for every suggestion that this many words can have.
const screen_size = (120, 40)

type Terms = List<Term> where it.size <= 4
type Fields = List<Field> where it.size <= 4
type Way = space | enter | click

type Step =
  | tick(Column, u8, Way)
  | search(Terms)
  | describe(row: u8, Fields)
  | limit(Price?)
  | choose_result(u8)
  | clear

type Steps = List<Step> where it.size <= 10

// The program beside the model. `query` and `price` are what the two boxes should say.
type Visit {
  shop: Shop,
  counter: Counter,
  request: Request = Request {},
  query: Text = "",
  price: Text = "",
}

fn Visit.take_step(edit self, step: Step) {
  match step {
    :tick(column, pick, way) => @tick(column, pick, way)
    :search(terms) => @search(terms)
    :describe(row, fields) => @search(@shop.describe(row, fields))
    :limit(limit) => {
      (@request.limit, @price) = (limit, limit?.cell else "")
      @counter.press(escape)
      @counter.press("\t{clear_box}{@price}")
    }
    :choose_result(pick) => if @request.answer(@shop).is_empty() {
      @loosen(pick)
    } else {
      @open(pick)
    }
    :clear => {
      (@request, @query, @price) = (Request {}, "", "")
      @counter.press(reset)
    }
  }
}

fn Visit.search(edit self, terms: [Term]) {
  @request = @request.searching(@shop, terms)
  @query = squeezed(terms.map(term => term.typed()).join(" "))
  @counter.press(escape)
  @counter.press("{clear_box}{@query}")
}

fn Visit.tick(edit self, column: Column, pick: u8, way: Way) {
  choices = @request.choices(@shop, column)
  if choices.is_empty() { return }
  row = pick % choices.size
  @request = @request.toggled(Tick { column, label: choices[row].0 })
  if way is :click {
    panel = @counter.panels()[2 + Int(column)]
    return @counter.click(panel.left, panel.top + row)
  }

  @counter.press(escape)
  @counter.press("{down}{left.repeat(3)}{right.repeat(Int(column))}{home}{down.repeat(row)}")
  @counter.press(if way is :space { " " } else { "\r" })
}

fn Visit.enter_result(edit self, row: Size) {
  @counter.press(escape)
  @counter.press("\r{home}{down.repeat(row)}\r")
}

fn Visit.open(edit self, pick: u8) {
  answer = @request.answer(@shop)
  row = pick % answer.size
  @enter_result(row)
  grid = Grid.of(@shop, answer[row])
  page = grid.check_window(@counter, grid.start())
  expect page.sizes == grid.sizes and page.colors == grid.colors
  @counter.press(escape)
}

fn Visit.loosen(edit self, pick: u8) {
  suggested = @read_suggestions(@counter.panels()[6])
  if suggested.is_empty() { return }
  row = pick % suggested.size
  after = @request.changed(suggested[row])
  if after.words != @request.words { @query = after.words.map(word => word.typed).join(" ") }
  if after.limit != @request.limit { @price = after.limit?.shown else "" }
  @request = after
  @enter_result(row)
}

fn Visit.check_screen(self) {
  panels = @counter.panels()
  expect panels.size == 7
  expect panels[0].rows
    == [if @query.is_empty() { Text("a name, color, size or SKU") } else { @query }]
  expect panels[1].rows == [if @price.is_empty() { Text("any") } else { @price }]
  for column in Column.all { @check_choices(panels[2 + Int(column)], column) }

  answer = @request.answer(@shop)
  ticked = @request.filters().filter(filter => filter is :ticks(_))
  ticks = ticked.map(filter => " · {@name_of(filter)}").join("")
  expect panels[6].title == "{answer.size} of {products(@shop.names().size)}{ticks}"
  if answer.is_empty() { @check_suggestions(panels[6]) } else { check_products(panels[6], answer) }
}

fn Visit.check_choices(self, panel: Panel, column: Column) {
  listed = @request.answer(@shop).size
  expected = @request.choices(@shop, column).map(((label, after)) => match after {
    none => "[x] {label}"
    some(count) if @request.ticked(column).is_empty() => "[ ] {label} {count}"
    some(count) => "[ ] {label} (+{count - listed}) {count}"
  })

  expect panel.title == column.title and panel.rows.map(row => squeezed(row)) == expected
}

fn check_products(panel: Panel, answer: [Found]) {
  expect squeezed(panel.rows[0]) == "Product Price In stock"
  start = panel.rows[0].find_bytes("In stock") else panic("that's in the heading")
  shown =
    panel.rows[1..].map(row => (squeezed(between(row, 0, start)), between(row, start, panel.width)))
  expect shown == answer.map(found => {
    (with_prices(found), fitted(in_stock(found), panel.width - start))
  })
}

fn Visit.check_suggestions(self, panel: Panel) {
  sold_out = @request.sold_out(@shop).map(name => Text(name.label))
  expect panel.rows[0]
    == if @shop.items.is_empty() {
      "The file has no products."
    } else if sold_out.is_empty() {
      "Nothing fits."
    } else {
      "Nothing in stock fits. Sold out: {sold_out.join(", ")}"
    }

  @request.check_suggested(@shop, @read_suggestions(panel))
}

// Each row has to be one of the model's changes, with just what that brings back.
fn Visit.read_suggestions(self, panel: Panel) -> List<Change> {
  if panel.rows.size == 1 { return [] }
  expect panel.rows[1] == "Loosening a filter would bring back:"
  changes = @request.single_changes(@shop) + @request.smallest_combinations(@shop)
  expected = changes.map(change => fitted(@suggestion_row(change), panel.width))
  panel.rows[2..].map(row => {
    changes[expected.find(row) else panic("{row} isn't one of {expected}")]
  })
}

fn Visit.suggestion_row(self, change: Change) -> Text {
  answer = @request.changed(change).answer(@shop)
  action = match change {
    :raise_limit(price) => "Raise the max price to {price.shown}"
    :drop(dropped) => "Drop {dropped.map(filter => @name_of(filter)).join(" and ")}"
  }

  names = answer.map(found => with_prices(found))
  "{products(answer.size).pad_start(16)}  {action}  {names.join(", ")}"
}

fn Visit.name_of(self, filter: Filter) -> Text {
  match filter {
    :word(typed) => "“{typed}”"
    :ticks(column) => "{column.title}: {@request.ticked(column).join("/")}"
    :limit => "the max price"
  }
}

// A list keeps its last column for a scrollbar.
fn fitted(text: Str, width: Int) -> Text { tui.truncate(text, width - 1).trim_end() }

fn products(count: Int) -> Text {
  if count == 1 { "1 product" } else { "{count} products" }
}

fn with_prices(found: Found) -> Text { "{found.name.label} {found.price_range()}" }

fn in_stock(found: Found) -> Text {
  by_color = Column.color.labels().filter_map(color => {
    sizes = Column.size.labels().filter(size => {
      found.items.any(item => item.label(:color) == color and item.label(:size) == size)
    })

    if sizes.is_empty() { none } else { "{color} {sizes.join(", ")}" }
  })

  by_color.join(" · ")
}

test "after any keys, the screen shows what the model does" (generated: List<Item>, steps: Steps) {
  shop = Shop.of(generated)
  var visit = Visit { shop, counter: Counter(shop.file, screen_size) }
  visit.check_screen()
  for step in steps {
    visit.take_step(step)
    visit.check_screen()
  }
}
