// Moves among the choices, and ticks them.
import ./counter { Counter }
import ./keys { click_at, down, escape, left, right, shift_tab }
import ./shops { outdoor, small_shop }

test "each remaining choice has its count, and the rest are hidden" {
  counter = Counter(small_shop).after("blue")
  expect counter.shows("[ ] S 1 ") and counter.shows("[ ] M 2 ") and not counter.shows("[ ] L")
}

test "ticking a size and a color lists the products that have that combination" {
  counter = Counter(small_shop).after("{down}{down} {right} ")
  expect counter.shows("[x] M") and counter.shows("[x] Blue") and counter.shows("2 of 3 products")
  expect not counter.shows("Harbor")
}

test "a second color shows the total that it gives, and what it adds" {
  counter = Counter(small_shop).after("{down}{down} {right} ")
  expect counter.shows("[ ] Red (+1) 3 ")
  expect counter.after("{down} ").shows("3 of 3 products")
}

test "a choice can still be read beside counts in the hundreds" {
  var file = "product,size,color,price,stock,brand,fabric\n"
  for number in 0..900 {
    file.add("{number},M,{["Black", "Blue", "Brown"][number % 3]},5,1,,\n")
  }

  counter = Counter(file).after("{down}{right} ")
  expect counter.shows("[ ] Blue")
    and counter.shows("[ ] Brown")
    and counter.text().count("(+300) 600") == 2
}

test "a click on counts that have a row of their own ticks the choice above them" {
  counter = Counter(outdoor()).after("{down}{right}{right}{down}{down} {click_at(54, 5)}")
  expect counter.shows("6 of 12 products · Category: Jackets/Accessories")
}

test "a cell that says (none) is the same choice as a blank one" {
  file = """
    product,size,color,price,stock,brand
    Cap,M,Red,10.00,1,
    Hat,M,Red,12.00,1,(None)
    Bag,M,Red,15.00,1,Fjell
    """

  expect Counter(file).window("brand").text() == "[ ] Fjell 1 [ ] (none) 2"
  expect Counter(file).after("{down}{right}{right}{down} ").result_text()
    == "Cap 10.00 Red M Hat 12.00 Red M"
}

test "ticking again unticks" {
  expect Counter(small_shop).after("{down} \r{escape}").text() == Counter(small_shop).text()
}

test "the cursor stays on its choice when others disappear" {
  expect Counter(small_shop).after("{down}{right}{down}{down}{left}{down} {right}").highlighted()
    == "[ ] Red 1"
}

test "a click ticks a choice" {
  expect Counter(small_shop).after(click_at(29, 5)).shows("[x] Green")
}

test "attributes that don't fit across the screen are reached with Right" {
  first = Counter(small_shop, (40, 24)).after(down)
  expect not first.shows("Fjell")
  last = first.after("{right}{right}")
  expect last.after(" ").shows("[x] Fjell")
  expect last.after("{left}{left} ").shows("[x] S")
}

test "Tab goes from any column to the products, and Shift-Tab comes back" {
  expect Counter(small_shop).after("{down}\t").highlighted().starts_with("Harbor")
  expect Counter(small_shop).after("{down}{right}\t{shift_tab}").highlighted() == "[ ] Blue 3"
}

test "the title above the products names every tick" {
  expect Counter(small_shop)
    .after("{down} {down} {right} ")
    .shows("3 of 3 products · Size: S/M · Color: Blue ")
}
