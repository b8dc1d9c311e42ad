// What a terminal sends for each key. Enter is "\r", and Tab is "\t".

pub const up = "\x1b[A"
pub const down = "\x1b[B"
pub const right = "\x1b[C"
pub const left = "\x1b[D"
pub const home = "\x1b[H"
pub const end = "\x1b[F"
pub const page_up = "\x1b[5~"
pub const page_down = "\x1b[6~"
pub const shift_tab = "\x1b[Z"

// This has to be the last of the keys that are sent together, or it's read as Alt with the next.
pub const escape = "\x1b"

pub const open_basket = "\x02"  // Ctrl-B
pub const interrupt = "\x03"    // Ctrl-C
pub const quit = "\x11"         // Ctrl-Q
pub const reset = "\x12"        // Ctrl-R
pub const reload = "\x1b[15~"   // F5
pub const undo = "\x1b[20~"     // F9

// End, and then Ctrl-U.
pub const clear_box = "\x1b[F\x15"

pub fn pasted(text: Str) -> Text { "\x1b[200~{text}\x1b[201~" }

// The top left of the screen is column 0 of row 0.
pub fn click_at(column: Int, row: Int) -> Text {
  "\x1b[<0;{column + 1};{row + 1}M\x1b[<0;{column + 1};{row + 1}m"
}
