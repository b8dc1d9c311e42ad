// Runs the real main several times on one simulated disk, with races, crashes and disk faults.
import sim
import tasks
import extra/tui
import server/scenarios { HostProcess, becomes_true, read_file, start_command, wait, write_file }
import ./counter { undid_boots }
import ./keys
import ./main
import ./shops { outdoor, with_boots_at }

fn shop(caps: Int, hats: Int) -> Text {
  "product,size,color,price,stock\nCap,M,Red,5,{caps}\nHat,M,Red,7,{hats}\n"
}

fn screen(counter: HostProcess) -> Text {
  var pane = tui.Pane.new(80, 24, 0)
  _ = pane.push(counter.terminal_output().bytes)
  pane.frame(0).text()
}

// Starts a counter with one of this product in its basket, and the basket open.
fn ready_to_sell(product: Str) -> HostProcess {
  counter = start_command("shop.csv", has_terminal: true)
  counter.type_text("{product}\r\r+{keys.open_basket}")
  expect becomes_true(1s, () => screen(counter).contains("Total: 1 item"))
  counter
}

// How a sale or an undo ended. It's `unknown` if the counter has crashed, or has warned her that
// the disk failed.
type Verdict = done | refused | unknown

// Presses Enter, and returns what she's told.
fn sell(counter: HostProcess) -> Verdict {
  counter.type_text("\r")
  for _ in 0..120 {
    wait(1s)
    text = screen(counter)

    // A panic leaves the basket as it was, so she'd try again.
    if text.contains("A bug stopped the last change") { counter.type_text("\r") }
    if text.contains("a power cut could undo this") { return :unknown }
    if text.contains("Sold 1 item") { return :done }
    if text.contains("Nothing was sold") { return :refused }
    if text.contains("Check the file's stock") or counter.exit_code() is not none {
      return :unknown
    }
  }

  panic("she wasn't told how the sale ended")
}

test "counters that sell at once never share the last one, or lose a sale" with scenarios {
  scenarios.run(main.main, autostart: false, () => {
    write_file("shop.csv", shop(1, 5))
    counters = ["cap", "cap", "hat"].map(product => ready_to_sell(product))
    verdicts = simulate(only: [], () => tasks.map(counters, counter => sell(counter)))
    expect verdicts is [:done, :refused, :done] | [:refused, :done, :done]
    expect read_file("shop.csv") == shop(0, 4)
  })
}

const last_operation = 40

test "another counter may sell between any two of a sale's file operations" with scenarios {
  run_as_written()  // The tests of selling damage the file, in far fewer runs.
  scenarios.run(main.main, autostart: false, () => {
    write_file("shop.csv", shop(1, 5))
    other_product = each("cap", "hat")
    (first, second) = (ready_to_sell("cap"), ready_to_sell(other_product))
    operation = each(1..=last_operation)

    // The pause ends by itself, since the first may have the turn that the second is waiting for.
    (verdict, during) =
      sim.pause_at_file_operation(operation, 3s, () => sell(first), _ => sell(second))
    if operation == last_operation { expect during is none }  // So no operation was left out.

    verdicts = [verdict, during else sell(second)]
    if other_product == "cap" {
      expect verdicts is [:done, :refused] | [:refused, :done]
      expect read_file("shop.csv") == shop(0, 5)
    } else {
      expect verdicts == [:done, :done] and read_file("shop.csv") == shop(0, 4)
    }
  })
}

test "after a crash or a disk fault the file is whole, and she's told the truth" with scenarios {
  scenarios.run(main.main, autostart: false, () => {
    write_file("shop.csv", shop(10, 5))
    counter = ready_to_sell("cap")
    verdict = simulate(() => sell(counter))
    file = read_file("shop.csv")
    match verdict {
      :done => expect file == shop(9, 5)
      :refused => expect file == shop(10, 5)
      :unknown => expect file == shop(9, 5) or file == shop(10, 5)
    }
  })
}

fn after_selling(product: Str) -> HostProcess {
  counter = ready_to_sell(product)
  expect sell(counter) == :done
  counter
}

fn undo_verdict(text: Str) -> Verdict? {
  if text.contains("a power cut could undo this") { return :unknown }
  if text.contains("Check the file's stock") { return :unknown }
  if text.contains("Undid the sale of 1 item") { return :done }
  if text.contains("Nothing was undone") or text.contains("no sale to undo") { return :refused }
  none
}

// Presses F9, and returns what she's told. An earlier message is cleared first, or it could be
// taken for the answer. After a panic she starts again.
fn undo(counter: HostProcess) -> Verdict {
  var is_pressed = false
  for _ in 0..120 {
    text = screen(counter)
    has_panicked = text.contains("A bug stopped the last change")
    if has_panicked { is_pressed = false }
    if is_pressed and undo_verdict(text) is some(verdict) { return verdict }
    if counter.exit_code() is not none { return :unknown }
    if not is_pressed {
      is_pressed = not has_panicked and undo_verdict(text) is none
      counter.type_text(if is_pressed { keys.undo } else { keys.reset })
    }

    wait(1s)
  }

  panic("she wasn't told how the undo ended")
}

test "another counter may sell or undo between any two of an undo's file operations"
    with scenarios {
  run_as_written()  // The tests of undoing damage the file, in far fewer runs.
  scenarios.run(main.main, autostart: false, () => {
    write_file("shop.csv", shop(5, 5))
    other_sells = each(true, false)
    first = after_selling("cap")
    second = if other_sells { ready_to_sell("cap") } else { after_selling("cap") }
    operation = each(1..=last_operation)
    (verdict, during) =
      sim.pause_at_file_operation(operation, 3s, () => undo(first), _ => act(second, other_sells))
    if operation == last_operation { expect during is none }  // So no operation was left out.

    expect verdict == :done and (during else act(second, other_sells)) == :done
    expect read_file("shop.csv") == shop(if other_sells { 4 } else { 5 }, 5)
  })
}

fn act(counter: HostProcess, sells: Bool) -> Verdict {
  if sells { sell(counter) } else { undo(counter) }
}

test "through crashes and disk faults, a sale is undone once or not at all" with scenarios {
  scenarios.run(main.main, autostart: false, () => {
    write_file("shop.csv", shop(10, 5))
    counter = after_selling("cap")
    verdicts = simulate(() => [undo(counter), undo(counter)])
    file = read_file("shop.csv")
    match verdicts {
      [:done, _] | [_, :done] => expect file == shop(10, 5)
      [:refused, :refused] => expect file == shop(9, 5)
      else => expect file == shop(9, 5) or file == shop(10, 5)
    }
  })
}

// Starts a counter on the example shop, and sells two boots.
fn after_selling_two_boots() -> HostProcess {
  write_file("shop.csv", outdoor())
  counter = start_command("shop.csv", has_terminal: true)
  counter.type_text("puddle green 10\r\r++{keys.open_basket}\r")
  expect becomes_true(1s, () => screen(counter).contains("Sold 2 items for 79.90"))
  counter
}

test "an F9 that's pressed while a sale waits in vain doesn't undo the sale before" with scenarios {
  run_as_written()
  scenarios.run(main.main, autostart: false, () => {
    counter = after_selling_two_boots()
    counter.type_text("{keys.reset}beanie red\r\r+{keys.open_basket}")
    other = ready_to_sell("harbor red m")

    // The other counter has the turn by the time that it puts its new file in place.
    simulate(replay: "slow(Disk.publish, 1, 13s)", () => {
      other.type_text("\r")
      wait(100ms)
      counter.type_text("\r")
      wait(2s)
      counter.type_text(keys.undo)
      wait(20s)
    })

    expect screen(other).contains("Sold 1 item for 69.00")
    expect read_file("shop.csv")
      == with_boots_at("39.95,2").replace("M,Red,69.00,1", "M,Red,69.00,0")
    text = screen(counter)
    expect text.contains("Nothing was sold.") and text.contains("busy")
    expect text.contains("Total: 1 item for 19.00")
  })
}

test "an F9 that's pressed during a slow undo doesn't wipe its warning" with scenarios {
  run_as_written()
  scenarios.run(main.main, autostart: false, () => {
    counter = after_selling_two_boots()
    simulate(
      replay: "slow(Disk.publish, 1, 3s), error(Disk.sync_yielding, 2, failed(other))",
      () => {
        for _ in 0..2 {
          counter.type_text(keys.undo)
          wait(1s)
        }

        // A simulation ends with a power cut after a failed sync, so this looks before that.
        wait(5s)
        text = screen(counter)
        expect text.contains(undid_boots)
        expect text.contains("a power cut could undo this")
        expect read_file("shop.csv") == outdoor()
      },
    )
  })
}

test "an undo that was refused, and then panicked before saving, can still be made" with scenarios {
  scenarios.run(main.main, autostart: false, () => {
    write_file("shop.csv", shop(10, 5))
    counter = after_selling("cap")
    verdicts = simulate(
      replay: "error(FileInfo.stat, 1, failed(other)), task_panic(Fs.read, 2)",
      () => [undo(counter), undo(counter)],
    )
    expect verdicts is [:refused, :done] and read_file("shop.csv") == shop(10, 5)
  })
}

test "an undo that waits in vain keeps its message and its sale" with scenarios {
  run_as_written()
  scenarios.run(main.main, autostart: false, () => {
    counter = after_selling_two_boots()
    other = ready_to_sell("harbor red m")
    simulate(replay: "slow(Disk.publish, 1, 13s)", () => {
      other.type_text("\r")
      wait(100ms)
      counter.type_text(keys.undo)
      wait(2s)
      counter.type_text(keys.undo)
      wait(20s)
    })

    expect screen(other).contains("Sold 1 item for 69.00")
    expect screen(counter).contains("Nothing was undone.") and screen(counter).contains("busy")
    expect read_file("shop.csv")
      == with_boots_at("39.95,2").replace("M,Red,69.00,1", "M,Red,69.00,0")

    counter.type_text(keys.undo)
    expect becomes_true(1s, () => screen(counter).contains(undid_boots))
    expect read_file("shop.csv") == outdoor().replace("M,Red,69.00,1", "M,Red,69.00,0")
  })
}
