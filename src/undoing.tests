// Undoes sales with F9, and looks at the file.
import file_details
import io
import system { FakeDisk }
import ./catalog { max_stock }
import ./counter { Counter, after_selling_two_boots, start, undid_boots, with_two_boots }
import ./keys { down, open_basket, reload, reset, undo }
import ./shops { edit_file, outdoor, saved_file, sun_hat, with_boots_at }

with Fs, Disk, FileInfo, FileControl = FakeDisk.new()

const no_sale = "There's no sale to undo."

fn Counter.sell_jacket_and_boots(edit self) {
  @add("harbor red m", 1)
  @add("puddle green 10", 2)
  @sell()
}

test "an undo straight after a sale brings back every byte" {
  var counter = start()
  counter.press(undo)
  expect counter.shows(no_sale)
  counter.sell_jacket_and_boots()
  expect counter.shows("Sold 3 items for 148.90. F9 undoes it.")
  counter.press(undo)
  expect counter.shows("Undid the sale of 3 items for 148.90") and saved_file() == outdoor()
}

test "the goods are back on the shelf at once, and not in the basket" {
  var counter = start()
  counter.add("red rain jacket medium", 1)
  counter.sell()
  expect counter.shows(" 0 of 12 products")
  counter.press("{reload}{undo}")
  expect counter.query() == "red rain jacket medium" and not counter.shows("Basket")
  expect counter.window("1 of 12 products").text()
    == "Product Price In stock Harbor Rain Jacket 69.00 Red M"
}

test "only the last sale is undone, and only once" {
  var counter = start()
  counter.add("beanie red", 1)
  counter.sell()
  counter.add("puddle green 10", 2)
  counter.sell()
  counter.press(undo)
  expect counter.shows(undid_boots)
  counter.press(undo)
  expect counter.shows(no_sale) and saved_file() == outdoor().replace("Red,19.00,4", "Red,19.00,3")
}

test "an undo closes the product, and keeps the basket" {
  var counter = after_selling_two_boots()
  counter.add("puddle green 10", 1)
  counter.press(undo)
  expect counter.shows(undid_boots) and not counter.shows("Natural rubber")
  expect counter.shows("Basket: 1 item for 39.95") and saved_file() == outdoor()
  counter.press("\r")
  expect counter.shows("✓ 39.95 ×3")
}

test "an undo gives the total that was charged, and keeps what was changed from outside" {
  var counter = after_selling_two_boots()
  edit_file("10,Green,39.95", "10,Green,44.95")
  edit_file("Description\n", "Description\n{sun_hat}")
  counter.press(undo)
  expect counter.shows(undid_boots)
  expect saved_file() == with_boots_at("44.95,4").replace("Description\n", "Description\n{sun_hat}")
}

test "nothing is undone while the file is read-only or a variant is gone" {
  var counter = start()
  counter.sell_jacket_and_boots()
  sold = saved_file()
  file_details.chmod("shop.csv", 0o444)
  counter.press(undo)
  expect counter.shows("Nothing was undone. Can't save the file: it's read-only")
    and saved_file() == sold

  file_details.chmod("shop.csv", 0o644)
  edit_file("Harbor Rain Jacket,M,Red,69.00,0,1001-RED-M,,,\n", "")
  cut = saved_file()
  counter.press(undo)
  fewer = "The file has 1 fewer variant. Another program may be saving it."
  expect counter.shows("Nothing was undone. {fewer} Harbor Rain Jacket, Red, M is gone")
  expect saved_file() == cut

  io.save("shop.csv", sold)
  counter.press(undo)
  expect counter.shows("Undid the sale of 3 items for 148.90") and saved_file() == outdoor()
}

test "if the file is missing, refused or can't take the goods, she's told why and can try again" {
  var counter = after_selling_two_boots()
  (contents, why) = each(
    (none, "Can't reload the file: shop.csv: no such file"),
    (some(with_boots_at("39.95,two")), "Can't reload the file: line 62: the stock should be"),
    (some(with_boots_at("39.95,{max_stock}")), "Puddle Rain Boots, Green, 10 would have too large"),
  )

  if contents is some(text) { io.save("shop.csv", text) } else { io.remove("shop.csv") }
  files = copy Fs.files
  counter.press(undo)
  expect counter.shows("Nothing was undone. {why}") and Fs.files == files

  io.save("shop.csv", with_boots_at("39.95,2"))
  counter.press(undo)
  expect counter.shows(undid_boots) and saved_file() == outdoor()
}

test "an undo doesn't lose another counter's sale of the same variant" {
  var second = start(), first = after_selling_two_boots()
  second.add("puddle green 10", 1)
  second.sell()
  first.press(undo)
  expect first.shows(undid_boots) and saved_file() == with_boots_at("39.95,3")
  second.press(undo)
  expect second.shows("Undid the sale of 1 item for 39.95") and saved_file() == outdoor()
}

test "an undo doesn't lose a delivery" {
  var counter = after_selling_two_boots()
  io.save("shop.csv", with_boots_at("39.95,9"))
  counter.press(undo)
  expect counter.shows(undid_boots) and saved_file() == with_boots_at("39.95,11")
}

test "an undo leaves the right stock where a spreadsheet wrote zero with a sign" {
  var counter = start()
  counter.add("puddle green 10", 4)
  counter.sell()
  (zero, four) = each(("-0", "4"), (`"-00"`, `"4"`), ("+0", "+4"))
  io.save("shop.csv", with_boots_at("39.95,{zero}"))
  counter.press(undo)
  expect counter.shows("Undid the sale of 4 items for 159.80")
  expect saved_file() == with_boots_at("39.95,{four}")
  counter.press(reload)
  expect counter.shows("Reloaded the file.")
}

test "with no sale to undo, F9 doesn't reload or close anything" {
  var counter = with_two_boots()
  io.save("shop.csv", with_boots_at("44.95,1"))
  (before, changes) = (counter.frame.text(), Fs.changes_tried)
  counter.press(undo)
  expect counter.window("Puddle Rain Boots").text().contains(no_sale)
  counter.press("x")
  expect counter.frame.text() == before and Fs.changes_tried == changes
}

test "an Enter that sells nothing leaves the sale before it to be undone" {
  var counter = after_selling_two_boots()
  counter.add("beanie red", 1)
  file_details.chmod("shop.csv", 0o444)
  counter.sell()
  expect counter.shows("Nothing was sold.")
  file_details.chmod("shop.csv", 0o644)
  counter.press(undo)
  expect counter.shows(undid_boots) and saved_file() == outdoor()
}

test "the selection stays on its product when another comes back above it" {
  var counter = start("product,size,color,price,stock\nCap,M,Red,5,1\nHat,M,Red,7,1\nBag,M,Red,9,1")
  counter.add("cap", 1)
  counter.sell()
  counter.press("{reset}\r{down}{undo}")
  expect counter.shows("3 of 3 products")
  expect counter.highlighted().starts_with("Bag")
}

test "whichever call to the disk fails, the file has the undo just when she's told so" {
  var counter = after_selling_two_boots()
  call = each(0..=40)
  Fs.failing_calls = [call]
  counter.press(undo)
  if call == 40 { expect not Fs.failing_calls.is_empty() }  // So no call was left out.
  Fs.failing_calls = []

  if not counter.shows(undid_boots) {
    expect counter.shows("Nothing was undone.") and saved_file() == with_boots_at("39.95,2")
    counter.press(undo)
  }

  expect counter.shows(undid_boots) and saved_file() == outdoor()
  counter.press(undo)
  expect counter.shows(no_sale) and saved_file() == outdoor()
}

test "an undo that's in the file counts, though the disk failed afterward" {
  var counter = after_selling_two_boots()
  Fs.syncs_before_failure = 1  // The new file's bytes are synced, and its name isn't.
  counter.press(undo)
  expect counter.shows("{undid_boots} The disk failed afterward")
  Fs.syncs_before_failure = none
  counter.press(undo)
  expect counter.shows(no_sale) and saved_file() == outdoor()
}

// Sells two boots, and then presses keys whose save reaches the file, but fails and can't be read
// back.
fn left_in_doubt_by(keys: Str) -> Counter {
  for call in 0..40 {
    var counter = after_selling_two_boots()
    (Fs.syncs_before_failure, Fs.failing_calls) = (1, [call])
    counter.press(keys)
    (Fs.syncs_before_failure, Fs.failing_calls) = (none, [])
    if counter.shows("Check the file's stock") { return counter }
  }

  panic("one of those calls reads the file back")
}

test "an undo that was left in doubt is finished by the next F9, and never made twice" {
  var counter = left_in_doubt_by("{undo}{undo}")  // The second was typed ahead.
  expect counter.shows("before you press F9 again. It may have this undo")
    and saved_file() == outdoor()
  was_lost = each(false, true)
  if was_lost { io.save("shop.csv", with_boots_at("39.95,2")) }

  counter.press(undo)
  expect counter.shows(undid_boots) and saved_file() == outdoor()
  expect counter.shows("The file already had it") == not was_lost
  expect counter.shows("a power cut could undo this") == not was_lost
  counter.press("\r{undo}")
  expect counter.shows(no_sale) and counter.shows("✓ 39.95 ×4")
}

test "an undo that was left in doubt isn't tried again once the stock has changed" {
  var counter = left_in_doubt_by(undo)
  changed = with_boots_at("39.95,{each(1, 3, 9)}")
  io.save("shop.csv", changed)
  for _ in 0..2 {
    counter.press(undo)
    expect counter.shows("Nothing was undone. The file may have the earlier try")
    expect saved_file() == changed
  }
}

test "an undo that was left in doubt is still made just once if the file has lost a row" {
  var counter = left_in_doubt_by(undo)
  was_lost = each(false, true)
  if was_lost { io.save("shop.csv", with_boots_at("39.95,2")) }
  row = "Harbor Rain Jacket,M,Red,69.00,1,1001-RED-M,,,\n"
  edit_file(row, "")
  cut = saved_file()

  counter.press(undo)
  expect counter.shows("The file has 1 fewer variant.") and saved_file() == cut
  expect counter.shows(if was_lost { "Nothing was undone." } else { "The file already had it" })
  counter.press(undo)
  expect counter.shows(if was_lost { undid_boots } else { no_sale })
  expect saved_file() == outdoor().replace(row, "")
}

test "after a sale that was left in doubt, F9 doesn't undo the one before it" {
  var counter = left_in_doubt_by("\r+{open_basket}\r")
  counter.press(undo)
  expect counter.shows(no_sale) and saved_file() == with_boots_at("39.95,1")
}

test "after a panic, F9 neither repeats an undo nor undoes a sale that isn't the last" {
  var counter = after_selling_two_boots()
  counter.press("\r+{open_basket}")
  counter.press_and_roll_back(each(undo, "\r"))
  saved = saved_file()
  counter.press(each(undo, "\r"))
  expect counter.shows("It may have the last sale or undo, which was interrupted.")
  counter.press(undo)
  expect counter.shows(no_sale) and saved_file() == saved
}

test "a sale and its undo go through a symbolic link, and leave it a link" {
  io.save("copy.csv", outdoor())
  file_details.make_symlink("copy.csv", "shop.csv")
  var counter = Counter(saved_file())
  counter.add("puddle green 10", 2)
  counter.sell()
  expect file_details.link_target("shop.csv") == "copy.csv".bytes
  expect io.read_text("copy.csv") == with_boots_at("39.95,2")
  counter.press(undo)
  expect file_details.link_target("shop.csv") == "copy.csv".bytes
  expect io.read_text("copy.csv") == outdoor()
}

test "an undo finds its goods, the basket and a tick in rows that have moved and been respelled" {
  header = "product,size,color,price,stock\n"
  var counter = start("{header}Coat,XXL,Blue,40,3\nCape,L,Blue,70,1\n")
  counter.add("coat", 1)
  counter.sell()
  counter.add("coat", 1)
  counter.press("{reset}{down}{down} ")
  expect counter.shows("[x] XXL")

  io.save("shop.csv", "{header}Cape,L,Blue,70,1\nCOAT,2X Large,blue,40,2\n")
  counter.press(undo)
  expect counter.shows("╯ Undid the sale of 1 item for 40.00 Basket: 1 item for 40.00")
  expect counter.shows("[x] 2X Large")
  expect counter.window("1 of 2 products · Size: 2X Large").text()
    == "Product Price In stock COAT 40.00 Blue 2X Large"
  expect saved_file() == "{header}Cape,L,Blue,70,1\nCOAT,2X Large,blue,40,3\n"
}
