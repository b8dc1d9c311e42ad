// The boxes and the list of products, and keys of any kind.
import io
import system { FakeDisk }
import ./counter { Counter }
import ./keys { down, escape, open_basket, reload, reset, undo }
import ./shops { small_shop }

test "each product is shown with the prices and combinations that are in stock" {
  counter = Counter(small_shop)
  expect counter.shows("3 of 3 products")
  expect counter.shows("Harbor Rain Jacket 80.00–95.00 Blue S · Red M, L")
}

test "typing narrows the products and their prices" {
  counter = Counter(small_shop).after("blue rain jacket medium")
  expect counter.shows("1 of 3 products") and counter.shows("Summit Rain Jacket 160.00 Blue M")
}

test "the limit narrows a price range" {
  expect Counter(small_shop).after("\t90").shows("Harbor Rain Jacket 80.00–90.00 Blue S · Red M ")
}

test "a limit that isn't a price is pointed out, and not applied" {
  counter = Counter(small_shop).after("\t9o")
  expect counter.shows("Not a price") and counter.shows("3 of 3 products")
}

test "typing in a list adds a word to the search, and $ goes to the limit" {
  expect Counter(small_shop).after("rain\rgreen").shows("│rain green │")
  expect Counter(small_shop).after("\r$50").shows("1 of 3 products")
  expect Counter(small_shop).after("ra\r{escape}").after("in").shows("│rain │")
}

test "the selection goes back to the top when the filters change" {
  expect Counter(small_shop).after("\r{down}").highlighted().starts_with("Summit")
  expect Counter(small_shop).after("\r{down}blue\r").highlighted().starts_with("Harbor")
}

test "Ctrl-R starts again for the next customer" {
  expect Counter(small_shop).after("red\t90\r{reset}").text() == Counter(small_shop).text()
}

test "a control character in the file isn't sent to the terminal" {
  expect not Counter(small_shop.replace("Fleece", "\x1b[2J")).text().has('\x1b')
}

type Extent = Int where 0 <= it <= 100

test "no keys or clicks cause a panic, on a screen of any size" (
  choices: List<u8>,
  columns: Extent,
  rows: Extent,
) with Fs, Disk, FileInfo, FileControl = FakeDisk.new() {
  io.save("shop.csv", small_shop)
  var counter = Counter(small_shop, (columns, rows))
  for choice in choices.first_items(40) {
    if choice % 8 == 7 {
      keys: List<Text> = [
        "r",
        "9",
        "$",
        reset,
        escape,
        open_basket,
        reload,
        undo,
        "\r\r+",
        "\r\r+{open_basket}\r",
      ]
      counter.press(keys[choice / 8 % keys.size])
    } else {
      counter.send_active_event(choice)
    }
  }
}
