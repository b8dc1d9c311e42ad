// What the screen says when nothing fits, and what following a suggestion does.
import ./counter { Counter }
import ./keys { down, right }
import ./shops { small_shop }

test "when nothing fits, each filter is shown with what loosening it brings back" {
  counter = Counter(small_shop).after("rain blue medium\t100")
  expect counter.shows("Nothing in stock fits. Sold out: Harbor Rain Jacket")
  expect counter.shows("1 product Raise the max price to 160.00 Summit Rain Jacket 160.00")
  expect counter.shows("1 product Drop “rain” Fleece 40.00")
  expect counter.shows("1 product Drop “blue” Harbor Rain Jacket 90.00")
  expect counter.shows("1 product Drop “medium” Harbor Rain Jacket 80.00")
  expect counter.shows("1 product Drop the max price Summit Rain Jacket 160.00")
}

test "Enter follows a suggestion, and the boxes show the change" {
  raised = Counter(small_shop).after("rain blue medium\t100\r\r")
  expect raised.shows("│160.00 │") and raised.shows("Summit Rain Jacket 160.00 Blue M")
  dropped = Counter(small_shop).after("Rain blue Medium\t100\r{down}{down}\r")
  expect dropped.shows("│Rain Medium │") and dropped.shows("Harbor Rain Jacket 90.00 Red M")
}

test "ticks are named, and filters are dropped together if no one is enough" {
  counter = Counter(small_shop).after("{down} {right} green fleece\r")
  expect counter.shows("Nothing fits.")
  expect counter.shows("1 product Drop “green” and “fleece” Harbor")
  expect counter.shows("0 products Drop Size: S")
}

test "an empty file, or one that's sold out, says so" {
  header = "product,size,color,price,stock\n"
  keys = "{down} {right} \t\r\r"
  expect Counter(header).after(keys).shows("The file has no products.")
  expect Counter("{header}Hat,M,Red,5,0").after(keys).shows("Nothing in stock fits. Sold out: Hat")
}
