// Sells and undoes while the file has fewer variants than the catalog, as it does partway through
// another program's save.
import io
import system { FakeDisk }
import ./counter { after_selling_two_boots, start, undid_boots, with_two_boots }
import ./keys { reload, undo }
import ./shops { edit_file, outdoor, red_beanie, saved_file, with_boots_at }

with Fs, Disk, FileInfo, FileControl = FakeDisk.new()

// Another program that's writing the file's own text over it, in place.
type Rewrite { output: io.File, rest: Text }

fn Rewrite.paused_after(line: Size) -> Rewrite {
  text = saved_file()
  written = "{text.lines()[..line].join("\n")}\n"
  output = io.open_to_write("shop.csv")
  output.resize(0)
  output.add(written)
  Rewrite { output, rest: text[written.size..] }
}

fn Rewrite.finish(self) { @output.add(@rest) }

test "a sale doesn't save a file that another program is still writing" {
  var counter = start()
  counter.add("harbor red m", 1)
  rewrite = Rewrite.paused_after(20)
  counter.sell()
  rewrite.finish()
  expect saved_file() == outdoor()
  expect counter.window("Basket")
    .text()
    .ends_with(
      "Total: 1 item for 69.00 Nothing was sold. "
        + "The file has 48 fewer variants. Another program may be saving it."
    )

  counter.press("\r")
  expect counter.shows("Sold 1 item for 69.00")
  expect saved_file() == outdoor().replace("M,Red,69.00,1", "M,Red,69.00,0")
}

test "an undo doesn't save a file that another program is still writing" {
  var counter = after_selling_two_boots()
  rewrite = Rewrite.paused_after(62)
  counter.press(undo)
  rewrite.finish()
  expect saved_file() == with_boots_at("39.95,2")
  expect counter.shows("Nothing was undone. The file has 6 fewer variants. Another program may be")

  counter.press(undo)
  expect counter.shows(undid_boots) and saved_file() == outdoor()
}

test "a row that's gone for good only stops the first Enter" {
  var counter = with_two_boots()
  edit_file(red_beanie, "")
  counter.sell()
  expect counter.shows("Nothing was sold.") and counter.shows("The file has 1 fewer variant.")
  expect saved_file() == outdoor().replace(red_beanie, "")

  counter.press("\r")
  expect counter.shows("Sold 2 items for 79.90")
  expect saved_file() == with_boots_at("39.95,2").replace(red_beanie, "")
}

test "a row that's renamed, or that F5 has found gone, doesn't stop a sale" {
  var counter = with_two_boots()
  (line, keys) = each((Text(""), reload), (red_beanie.replace("Wool", "Felt"), ""))
  edit_file(red_beanie, line)
  counter.press(keys)
  counter.sell()
  expect counter.shows("Sold 2 items for 79.90")
  expect saved_file() == with_boots_at("39.95,2").replace(red_beanie, line)
}

test "she's told of the missing variants as well as what they did to the basket" {
  var counter = with_two_boots()
  _ = Rewrite.paused_after(20)
  counter.sell()
  expect counter.window("Basket")
    .text()
    .ends_with(
      "Nothing was sold, since the basket has changed. "
        + "The file has 48 fewer variants. Another program may be saving it. "
        + "Puddle Rain Boots, Green, 10 is gone, and was taken out of the basket."
    )
}
