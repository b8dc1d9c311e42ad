// Sells from the basket, and looks at the file.
import file_details
import io
import system { FakeDisk }
import ./counter { Counter, start, with_two_boots }
import ./keys { down, escape, open_basket, quit, reload, reset, undo }
import ./shops { edit_file, outdoor, saved_file, sun_hat, with_boots_at }

with Fs, Disk, FileInfo, FileControl = FakeDisk.new()

test "a sale lowers the stock of what was in the basket, and nothing else" {
  var counter = start()
  counter.add("harbor red m", 1)
  counter.add("puddle green 10", 2)
  counter.sell()
  expect counter.shows("Sold 3 items for 148.90") and not counter.shows("Basket")
  expect counter.query() == "puddle green 10" and counter.shows("Puddle Rain Boots 39.95 Green 10")
  expect saved_file() == with_boots_at("39.95,2").replace("M,Red,69.00,1", "M,Red,69.00,0")

  var restarted = Counter(saved_file())
  restarted.open("puddle green 10")
  counter.press("\r")
  expect restarted.shows("✓ 39.95 ×2") and counter.frame.text() == restarted.frame.text()
  counter.press(quit)
  expect counter.has_quit()
}

test "a byte order mark, quotes, blank lines and line endings all stay" {
  top = "\u{feff}stock;product;size;color;price;description\r\n\r\n"
  var counter = start(top + `"10";Cap;M;Red;10,50;"Wool; 10 ply"`)
  counter.add("cap", 1)
  counter.sell()
  expect counter.shows("Sold 1 item for 10.50")
  expect saved_file() == top + `"9";Cap;M;Red;10,50;"Wool; 10 ply"`
}

test "a sale keeps what was changed from outside" {
  var counter = with_two_boots()
  edit_file("39.95,4,1011-GRE-10", "39.95,9,1011-GRE-10")
  edit_file("Description\n", "Description\n{sun_hat}")
  counter.sell()
  expect counter.shows("Sold 2 items for 79.90")
  expect saved_file() == with_boots_at("39.95,7").replace("Description\n", "Description\n{sun_hat}")
  counter.press(reset)
  expect counter.window("13 of 13 products").rows[1].starts_with("Sun Hat")
}

test "a sale whose reload changes the basket sells nothing until the next Enter" {
  var counter = with_two_boots()
  io.save("shop.csv", with_boots_at("44.95,1"))
  counter.sell()
  expect counter.window("Basket")
    .text()
    .ends_with(
      "Total: 1 item for 44.95 Nothing was sold, since the basket has changed. "
        + "Puddle Rain Boots, Green, 10 has a new price: 44.95, not 39.95. "
        + "Puddle Rain Boots, Green, 10 was cut from 2 to 1, all that's in stock."
    )

  expect saved_file() == with_boots_at("44.95,1")
  counter.press("\r")
  expect counter.shows("Sold 1 item for 44.95") and saved_file() == with_boots_at("44.95,0")
}

test "two counters don't both sell the last one" {
  var first = start(), second = start()
  first.add("harbor red m", 1)
  second.add("harbor red m", 1)
  second.add("beanie red", 1)
  first.sell()
  expect first.shows("Sold 1 item for 69.00")
  second.sell()
  expect second.shows("Nothing was sold")
  expect second.shows("Harbor Rain Jacket, Red, M is sold out, and was taken out of the basket.")
  second.press("\r")
  expect second.shows("Sold 1 item for 19.00")
  expect saved_file()
    == outdoor().replace("M,Red,69.00,1", "M,Red,69.00,0").replace("Red,19.00,4", "Red,19.00,3")
}

test "a dropped tick or a respelled name doesn't stop a sale" {
  var counter = with_two_boots()
  counter.press("{reset}{down} ")
  edit_file(",XS,", ",XXS,")
  edit_file("Puddle Rain Boots", "PUDDLE rain boots")
  counter.sell()
  expect counter.shows("Sold 2 items for 79.90. F9 undoes it. Size: XS is gone from the file")
}

test "nothing but a sale writes the file" {
  var counter = start()
  changes = Fs.changes_tried
  counter.sell()
  expect counter.window("Basket").text().contains("There's nothing to sell.")
  counter.press(escape)
  counter.add("beanie", 2)
  counter.press("-{reload}{open_basket}+{reset}{quit}{quit}")
  expect counter.has_quit() and Fs.changes_tried == changes and saved_file() == outdoor()
}

type Obstacle = read_only | denied | full | missing | refused

test "if the file can't be read or saved, she's told why and can try again" {
  var counter = with_two_boots()
  obstacle = each(Obstacle.all)
  why = match obstacle {
    :read_only => {
      Fs.ignores_modes = true  // as for an administrator
      file_details.chmod("shop.csv", 0o444)
      "Can't save the file: it's read-only"
    }
    :denied => {
      file_details.chmod(".", 0o555)
      "Can't save the file: shop.csv: access is denied"
    }
    :full => {
      Fs.free_bytes = 0
      "Can't save the file: shop.csv: the disk is full"
    }
    :missing => {
      io.remove("shop.csv")
      "Can't reload the file: shop.csv: no such file"
    }
    :refused => {
      edit_file("Red,19.00,4", "Red,19.00,four")
      "Can't reload the file: line 68: the stock should be"
    }
  }

  files = copy Fs.files
  counter.sell()
  expect counter.window("Basket").text().contains("2 items for 79.90 Nothing was sold. {why}")
  expect Fs.files == files

  Fs.free_bytes = 1_000_000
  file_details.chmod(".", 0o755)
  io.remove("shop.csv")
  io.save("shop.csv", outdoor())
  counter.press("\r")
  expect counter.shows("Sold 2 items for 79.90") and saved_file() == with_boots_at("39.95,2")
}

test "whichever call to the disk fails, the file has the sale just when she's told so" {
  var counter = with_two_boots()
  call = each(0..=40)
  Fs.failing_calls = [call]
  counter.sell()
  if call == 40 { expect not Fs.failing_calls.is_empty() }  // So no call was left out.
  Fs.failing_calls = []

  if not counter.shows("Sold 2 items for 79.90") {
    expect counter.shows("Nothing was sold.") and saved_file() == outdoor()
    counter.press("\r")
  }

  expect counter.shows("Sold 2 items for 79.90") and not counter.shows("Basket")
  expect saved_file() == with_boots_at("39.95,2")
}

test "a sale that's in the file counts, though the disk failed afterward" {
  var counter = with_two_boots()
  Fs.syncs_before_failure = 1  // The new file's bytes are synced, and its name isn't.
  counter.sell()
  expect counter.shows("Sold 2 items for 79.90. F9 undoes it. The disk failed afterward")
  expect saved_file() == with_boots_at("39.95,2") and not counter.shows("Basket")
}

test "if the file can't be read back either, she's told to check its stock" {
  var checks = 0
  for call in 0..40 {
    var counter = with_two_boots()
    (Fs.syncs_before_failure, Fs.failing_calls) = (1, [call])
    counter.press("{open_basket}\r")
    (Fs.syncs_before_failure, Fs.failing_calls) = (none, [])
    if counter.shows("Check the file's stock before you sell again.") {
      expect counter.shows("Total: 2 items for 79.90")
      checks += 1
    } else {
      expect counter.shows("Nothing was sold.") == (saved_file() == outdoor())
    }
  }

  expect checks > 0
}

test "README.md's example runs as shown" {
  var counter = start()
  counter.press("blue rain jacket medium\t100")
  expect counter.shows(" 0 of 12 products")
  counter.press("\r\r")
  expect counter.query() == "rain jacket medium" and counter.shows(" 2 of 12 products")
  counter.press("\r+{open_basket}\r")
  expect counter.shows("Sold 1 item for 69.00")
  expect saved_file().lines()[6].starts_with("Harbor Rain Jacket,M,Red,69.00,0,")
  counter.press(undo)
  expect counter.shows("Undid the sale of 1 item for 69.00") and saved_file() == outdoor()
  counter.press(quit)
  expect counter.has_quit()
}
