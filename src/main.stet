// catalog FILE
//
// Loads a shop's products from FILE, and lets the assistant search and sell them until she quits.
import cli
import io
import screen_io { ScreenIo }
import terminal
import extra/term_ui as ui
import ./app { App }
import ./shop_file
import ./view { Screen }

// Searches a shop's catalog, and sells from it. FILE is a CSV file with a row for each variant, and
// the columns product, size, color, price and stock.
data Options { file: cli.File }

Options is cli.Cli { file as "FILE" }

// Nothing but a sale or an undo writes the file.
claim never uses files except [files.read, shop_file.save_over]
claim never uses shop_file.save_over except [view.Screen.try_sale, view.Screen.try_undo]

// How long the program has to finish after a signal such as SIGTERM.
const time_to_stop = 5s

// Takes over the terminal, runs the view until it ends, and then puts the terminal back.
fn run_on_screen(edit state: Screen) -> ui.Ending {
  (ending, received) = terminal.full_screen(time_to_stop, screen => with ScreenIo = screen.io() {
    ui.run_with_hand_over(
      edit state,
      (edit draft, edit provider) => with ui.View = edit provider { view.show(edit draft) },
      // The view only hands over to be rid of the keys that were typed ahead.
      on_hand_over: (edit _) => {},
    )
  })

  // If a signal stopped the program, it exits by that signal once main has returned.
  if received is some(signal) { Signals.exit_with_signal(signal) }
  ending
}

fn main() -> u8 {
  options = cli.read<Options>("catalog") catch e { return cli.report(e) }
  loaded = (shop_file.read(options.file.path()).catalog) catch e {
    return match e {
      :unreadable(problem) => io.report(1, "catalog: {problem}")
      :invalid(invalid) => {
        io.report(1, "catalog: {options.file}, line {invalid.line}: {invalid.problem.message()}")
      }
    }
  }

  var state = Screen.new(App.new(loaded), options.file.path())
  ending = run_on_screen(edit state) catch e {
    return io.report(1, "catalog: can't use the terminal: {e}")
  }

  match ending {
    :quit => 0
    :interrupted => 130  // as a shell reports Ctrl-C
  }
}
