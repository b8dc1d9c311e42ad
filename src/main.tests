// These tests run the real main on a fake terminal. Time is simulated, so waiting takes no time.
import sockets { FakeSignals }
import system { FakeDisk, FakeEnv, FakeLog, FakeStdin, FakeStdout }
import unix { FakeTerminal }
import ./keys { interrupt, quit }
import ./shops { outdoor }

fn disk_with_shop() -> FakeDisk {
  var disk = FakeDisk.new()
  disk.files["shop.csv"] = copy "product,size,color,price,stock\nBeanie,M,Red,19,1\n".bytes
  disk
}

with Env = FakeEnv { vars: Map(), arguments: ["shop.csv"] },
  Fs, Disk, FileInfo, FileControl = disk_with_shop(),
  Log = FakeLog.new(),
  Signals = FakeSignals.new(),
  Stdin = FakeStdin { input: [], stays_open: true },
  Stdout, Console = FakeStdout.new(),
  Terminal = FakeTerminal.new()

test "Ctrl-Q quits, and the terminal is put back" {
  // If the key were lost, the program would rightly keep running.
  run_as_written()
  Stdin.after(1s, "bean")
  Stdin.after(2s, quit)
  expect main() == 0 and Terminal.mode is :normal
  expect Stdout.out.contains("Beanie")
}

// A thorough run damages this file, so it's given a quoted cell too.
test "the example shop is searched as README.md says" {
  run_as_written()
  Fs.files["shop.csv"] = concat([outdoor(), "\"Cap, \"\"9½\"\"\",S / M,Écru,\"€9,5\",1,,,,\r\n"])
  Stdin.after(1s, "blue rain jacket medium\t100\r\r\r")
  Stdin.after(2s, quit)
  expect main() == 0 and Stdout.out.contains("1001-RED-M")
}

test "Ctrl-C isn't a success" {
  run_as_written()
  Stdin.after(1s, interrupt)
  expect main() == 130
}

test "the terminal is put back after SIGTERM" {
  run_as_written()  // If the signal were lost, the program would rightly keep running.
  Signals.after(1s, :term)
  _ = main()
  expect Terminal.mode is :normal and Signals.exit_signal == :term
}

test "it says so if there's no terminal" {
  Terminal.attached = false
  expect main() == 1 and Log.lines.any(line => line.contains("can't use the terminal"))
}

test "a file that's missing is reported" {
  run_as_written()
  Fs.files.clear()
  expect main() == 1 and Log.lines == [`catalog: "shop.csv": no such file or folder`]
}

test "a bad row is reported with its line, before the screen opens" {
  run_as_written()
  Fs.files["shop.csv"].extend("Cap,M,Red,cheap,1\n")
  expect main() == 1 and Stdout.out.is_empty()
  expect Log.lines == ["catalog: shop.csv, line 3: the price should look like 89.50, but is cheap"]
}

test "a bad cell of several words is reported in quotes" {
  run_as_written()
  Fs.files["shop.csv"] = copy "product,size,color,price,stock\nCap,M,Red,ten euros,1\n".bytes
  expect main() == 1
  expect Log.lines
    == [`catalog: shop.csv, line 2: the price should look like 89.50, but is "ten euros"`]
}

test "a row that clashes with another, or isn't UTF-8, is reported in words" {
  run_as_written()
  (row, message) = each(
    (concat(["Hat,M,Red,5,1,"]), "line 2 already has this product, size and color"),
    (concat(["Hat,L,Red,5,1,Nord"]), "an earlier row gives this product a different brand"),
    (
      concat(["Hat,L,Ros", [0xe9], ",5,1,"]),
      "this isn't UTF-8 text, so save the file as CSV UTF-8",
    ),
  )

  Fs.files["shop.csv"] =
    concat(["product,size,color,price,stock,brand\nHat,M,Red,5,1,Fjell\n", row])
  expect main() == 1 and Stdout.out.is_empty()
  expect Log.lines == ["catalog: shop.csv, line 3: {message}"]
}

test "rows that differ only in a blank cell and a (none) repeat a variant" {
  run_as_written()
  file = "product,size,color,price,stock\nCap,M,,10.00,1\nCap,M,(none),12.00,2\n"
  Fs.files["shop.csv"] = copy file.bytes
  Stdin.after(1s, quit)
  expect main() == 1
  expect Log.lines == ["catalog: shop.csv, line 3: line 2 already has this product, size and color"]
}
