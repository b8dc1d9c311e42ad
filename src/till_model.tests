// Two counters and an editor take generated turns at one file, beside a model of the baskets that
// calls none of the program's code.
import io
import system { FakeDisk }
import ./counter { Counter, squeezed }
import ./keys { down, home, open_basket, reload, reset, undo, up }
import ./shops { saved_file }

with Fs, Disk, FileInfo, FileControl = FakeDisk.new()

type Name = cap | hat | bag
type Stock = Int where 0 <= it <= 3
type Pick = Int where 0 <= it <= 2

table Price | cents: Int {
  low       | 10
  high      | 1995
}

data Row { name: Name, price: Price, stock: Int }

fn money(cents: Int) -> Text { "{cents / 100}.{(cents % 100).zero_pad(2)}" }

// Each product also comes in XL, which is never sold, so that it can always be opened.
fn file_of(rows: [Row]) -> Text {
  mediums = rows.map(row => "{row.name.name},M,Red,{money(row.price.cents)},{row.stock}\n")
  others = Name.all.map(name => "{name.name},XL,Red,1,1\n")
  "product,size,color,price,stock\n{mediums.join("")}{others.join("")}"
}

data Entry { name: Name, price: Price, quantity: Int }

// `seen` is the file as this counter last read or saved it, and `sold` is the sale to undo.
type Till { counter: Counter, seen: List<Row>, entries: List<Entry> = [], sold: List<Entry> = [] }

fn Till.in_basket(self, name: Name) -> Int {
  @entries.first_where(entry => entry.name == name)?.quantity else 0
}

fn Till.change_quantity(edit self, name: Name, change: Int) {
  row = @seen.first_where(other => other.name == name) else panic("it's in the file")
  quantity = @in_basket(name) + change
  if not 0 <= quantity <= row.stock { return }
  if @in_basket(name) == 0 { @entries.push(Entry { name, price: row.price, quantity }) }
  for edit entry in @entries {
    if entry.name == name { entry.quantity = quantity }
  }

  @entries.retain(entry => entry.quantity > 0)
}

// Returns whether the basket is as it was.
fn Till.read(edit self, rows: [Row]) -> Bool {
  before = copy @entries
  @seen = copy rows
  @entries = before.filter_map(entry => {
    row = try rows.first_where(other => other.name == entry.name and other.stock > 0)
    Entry { name: entry.name, price: row.price, quantity: min(entry.quantity, row.stock) }
  })

  @entries == before
}

fn contents(entries: [Entry]) -> Text {
  count = entries.sum(entry => entry.quantity)
  total = entries.sum(entry => entry.price.cents * entry.quantity)
  "{count} {if count == 1 { "item" } else { "items" }} for {money(total)}"
}

// Returns whether the file has fewer rows than this counter last saw, which she has to be told.
fn Till.misses_rows(self, rows: [Row]) -> Bool {
  missing = @seen.size - rows.size
  expect @counter.shows(" fewer variant") == (missing > 0)
  if missing > 0 {
    expect @counter.shows("The file has {missing} fewer variant")
  }

  missing > 0
}

fn Till.sell(edit self, edit rows: List<Row>) {
  @counter.press("{open_basket}\r")
  if @entries.is_empty() {
    expect @counter.shows("There's nothing to sell")
    return
  }

  misses_rows = @misses_rows(rows)
  if not @read(rows) or misses_rows {
    expect @counter.shows("Nothing was sold")
    return
  }

  expect @counter.shows("Sold {contents(@entries)}")
  for edit row in rows { row.stock -= @in_basket(row.name) }
  (@seen, @sold, @entries) = (copy rows, @entries, [])
}

fn Till.undo(edit self, edit rows: List<Row>) {
  @counter.press(undo)
  if @sold.is_empty() {
    expect @counter.shows("There's no sale to undo.")
    return
  }

  misses_rows = @misses_rows(rows)
  _ = @read(rows)
  gone = @sold.filter(entry => not rows.any(row => row.name == entry.name))
  for entry in gone {
    expect @counter.shows("{entry.name.name}, Red, M is gone from the file.")
  }

  if misses_rows or not gone.is_empty() {
    expect @counter.shows("Nothing was undone")
    return
  }

  expect @counter.shows("Undid the sale of {contents(@sold)}")
  for edit row in rows {
    row.stock += (@sold.first_where(entry => entry.name == row.name)?.quantity else 0)
  }

  (@seen, @sold) = (copy rows, [])
}

type Move = add(Name) | more(Pick) | fewer(Pick) | reload | sell | undo

fn Till.make(edit self, move: Move, edit rows: List<Row>) {
  match move {
    :add(name) => if @seen.any(row => row.name == name) {
      @counter.open("{name.name} xl")
      @counter.press("{up}+")
      @change_quantity(name, 1)
    }
    :more(pick) | :fewer(pick) => if pick < @entries.size {
      (key, change) = if move is :more(_) { ("+", 1) } else { ("-", -1) }
      @counter.press("{open_basket}{home}{down.repeat(pick)}{key}")
      @change_quantity(@entries[pick].name, change)
    }
    :reload => {
      @counter.press(reload)
      _ = @read(rows)
    }
    :sell => @sell(edit rows)
    :undo => @undo(edit rows)
  }
}

// Looks at the shelf and the basket, which leaves the basket open.
fn Till.check(edit self) {
  @counter.press("{reset}m")
  left = @seen.filter(row => row.stock > @in_basket(row.name))
  if not @seen.is_empty() { expect @counter.shows("╭ {left.size} of 3 products") }
  for row in left {
    expect @counter.shows("│{row.name.name} {money(row.price.cents)} Red M ")
  }

  @counter.press(open_basket)
  shown = @counter.window("Basket").rows[1..].map(row => squeezed(row))
  expect shown[..@entries.size + 1]
    == @entries.map(entry => {
      figures = "{money(entry.price.cents)} {money(entry.price.cents * entry.quantity)}"
      "{entry.name.name}, Red, M {entry.quantity} {figures}"
    }) + [""]

  expect shown.last() == "Total: {contents(@entries)}"
}

// An edit puts its row at the top of the file, so that the others move.
type Step = first(Move) | second(Move) | write(Name, Price, Stock) | remove(Name)
type Steps = List<Step> where it.size <= 12
type Names = List<Name> where it.size <= 3

test "the file and both baskets agree with the model" (
  picked: [Names; 2],
  steps: Steps,
  later: Steps,
) {
  run_as_written()  // The tests of selling damage the file.
  var rows = Name.all.map(name => Row { name, price: :high, stock: 2 })
  io.save("shop.csv", file_of(rows))
  var tills = List.filled_by(2, _ => Till { counter: Counter(file_of(rows)), seen: rows })
  for at, names in picked {
    for name in names { tills[at].make(:add(name), edit rows) }
  }

  sales: List<Step> = [:first(:sell), :second(:sell), :second(:sell)]
  for step in steps + sales + later.first_items(3) + [:first(:undo), :second(:undo)] {
    match step {
      :first(move) | :second(move) => {
        edit till = tills[Int(step is :second(_))]
        till.make(move, edit rows)
        till.check()
      }
      :write(name, price, stock) =>
        rows = [Row { name, price, stock }] + rows.filter(row => row.name != name)
      :remove(name) => rows.retain(row => row.name != name)
    }

    if step is :write(_, _, _) | :remove(_) { io.save("shop.csv", file_of(rows)) }
    expect saved_file() == file_of(rows)
  }
}
