// Types more keys before a sale, an undo or a reload has ended, in each of the ways that it can
// end. Keys that are pressed while a real save is stuck are tested in sharing.tests.
import file_details
import io
import system { FakeDisk }
import ./counter { Counter, after_selling_two_boots, start, undid_boots, with_two_boots }
import ./keys { down, open_basket, pasted, quit, reload, reset, undo }
import ./shops { edit_file, outdoor, red_beanie, saved_file, with_boots_at }

with Fs, Disk, FileInfo, FileControl = FakeDisk.new()

table Errand | keys: Str {
  sale       | "\r"
  undoing    | undo
}

// `shown` is part of what she's told after either errand.
table Trouble   | shown: Str {
  nothing_to_do | "There's no"
  missing       | "no such file"
  refused       | "the stock should be"
  fewer_rows    | "1 fewer variant"
  goods_renamed | "is gone"
  read_only     | "it's read-only"
  denied        | "access is denied"
  full          | "the disk is full"
  late_failure  | "a power cut could undo this"
}

table Key | bytes: Text {
  enter   | "\r"
  f9      | undo
  f5      | reload
  plus    | "+"
  minus   | "-"
  letter  | "x"
  arrow   | down
  basket  | open_basket
  clear   | reset
  quits   | quit
  paste   | pasted("hat")
}

type Keys = List<Key> where it.size <= 4

fn bytes_of(keys: [Key]) -> Text { keys.map(key => key.bytes).join("") }

// Returns a counter on a sound disk. It has sold two boots, and its open basket has a third.
fn mid_shift() -> Counter {
  (Fs.syncs_before_failure, Fs.free_bytes) = (none, 1_000_000)
  file_details.chmod(".", 0o755)
  io.remove("shop.csv")
  var counter = after_selling_two_boots()
  counter.press("\r+{open_basket}")
  counter
}

fn Counter.run_into(edit self, trouble: Trouble, errand: Errand) {
  match trouble {
    :nothing_to_do => @press(if errand is :sale { "-" } else { undo })
    :missing => io.remove("shop.csv")
    :refused => edit_file("Red,19.00,4", "Red,19.00,four")
    :fewer_rows => edit_file(red_beanie, "")
    :goods_renamed => {
      edit_file("Puddle", "Pond")
      if errand is :undoing { @press(reload) }  // So the undo's own reload leaves the basket alone.
    }
    :read_only => file_details.chmod("shop.csv", 0o444)
    :denied => file_details.chmod(".", 0o555)
    :full => Fs.free_bytes = 0
    :late_failure => Fs.syncs_before_failure = 1
  }
}

fn Counter.screen_and_file(self) -> (Text, List<u8>?) { (@frame.text(), Fs.files.get("shop.csv")) }

fn check_ignored(errand: Errand, trouble: Trouble, keys: [Key]) {
  var patient = mid_shift()
  patient.run_into(trouble, errand)
  patient.press(errand.keys)
  expect patient.shows(trouble.shown)
  expected = patient.screen_and_file()

  var hasty = mid_shift()
  hasty.run_into(trouble, errand)
  hasty.press(errand.keys + bytes_of(keys))
  expect hasty.screen_and_file() == expected and not hasty.has_quit()
}

test "no key that was typed before a failure or a warning was shown does anything" {
  run_as_written()  // The tests of selling damage the file.
  check_ignored(each(Errand.all), each(Trouble.all), [each(Key.all)])
}

test "several keys that were typed ahead of a failure or a warning do nothing either" (
  errand: Errand,
  trouble: Trouble,
  keys: Keys,
) {
  run_as_written()
  check_ignored(errand, trouble, keys)
}

test "a key that was typed ahead of a sale or an undo that simply succeeds counts" {
  (errand, key) = (each(Errand.all), each(Key.all))
  var patient = mid_shift()
  patient.press(errand.keys)
  patient.press(key.bytes)
  expected = patient.screen_and_file()

  var hasty = mid_shift()
  hasty.press(errand.keys + key.bytes)
  expect hasty.screen_and_file() == expected and hasty.has_quit() == patient.has_quit()
}

test "an F9 that's typed together with a sale's Enter undoes that sale" {
  var counter = with_two_boots()
  counter.press("{open_basket}\r{undo}")
  expect counter.shows(undid_boots) and saved_file() == outdoor()
}

test "a tick that's dropped stops neither a sale nor the F9 that's typed with it" {
  var counter = with_two_boots()
  counter.press("{reset}{down} ")
  expect counter.shows("[x] XS")
  edit_file(",XS,", ",XXS,")
  counter.press("{open_basket}\r{undo}")
  expect counter.shows(undid_boots)
  expect counter.shows("╭ 12 of 12 products ─") and not counter.shows("[x]")
  expect saved_file() == outdoor().replace(",XS,", ",XXS,")
}

test "an Enter that was typed ahead doesn't sell at a price that she hasn't seen" {
  var counter = with_two_boots()
  io.save("shop.csv", with_boots_at("44.95,4"))
  counter.press(each("{open_basket}\r\r", "{open_basket}{reload}\r", "{reload}{open_basket}\r"))
  expect counter.shows("has a new price: 44.95") and saved_file() == with_boots_at("44.95,4")
}

test "an undo tells of what its reload changed, and an Enter that was typed ahead doesn't sell" {
  var counter = after_selling_two_boots()
  counter.add("puddle green 10", 1)
  io.save("shop.csv", with_boots_at("44.95,2"))
  counter.press("{open_basket}{undo}\r")
  told = "{undid_boots} Puddle Rain Boots, Green, 10 has a new price: 44.95, not 39.95."
  expect counter.window("Basket").text().ends_with("Total: 1 item for 44.95 {told}")
  expect saved_file() == with_boots_at("44.95,4")
}

test "a key that was typed ahead of a failed F5 counts" {
  var counter = start()
  edit_file("Red,19.00,4", "Red,19.00,four")
  counter.press("{reload}b")
  expect not counter.shows("Can't reload")
  expect counter.query() == "b" and counter.shows("╭ 10 of 12 products")
}
