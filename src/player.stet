// Plays a show in real time.
import io
import tasks
import unicode
import ./performance { Performance }
import ./show { Show }
import ./view { Artwork }

const clear_screen = "\u{1b}[2J"
const go_to_top = "\u{1b}[H"
const clear_to_edge = "\u{1b}[K"

pub data TerminalTooSmall { columns: Int, rows: Int }

// Each frame is drawn over the last if the cursor can be moved, and otherwise it follows it. No
// mode of the terminal's is changed, so there's nothing to restore after Ctrl-C.
pub fn play(planned: Show, artwork: Artwork, tick_time: Duration) {
  can_move_cursor = Terminal.is_terminal(:output) and Env.get("TERM") != "dumb"
  var playing = Performance(planned, artwork), due = Clock.monotonic()
  for tick in 0..planned.ticks() {
    playing.run_to(tick)
    frame = playing.frame()
    if can_move_cursor {
      lines = (frame[..frame.size - 1].utf8() else panic("a frame is text")).lines()
      drawn = in_place(lines, planned.rig.theater.width + 2)
      print(if tick == 0 { clear_screen + drawn } else { drawn })
    } else {
      print(frame)
    }

    if tick_time <= 0s { continue }

    // After a pause, the show carries on from there and doesn't race to catch up.
    now = Clock.monotonic()
    due = max(due + tick_time, now)
    if due > now and tasks.sleep(due - now) is not :woke { return }
  }
}

// A line that wrapped or scrolled would spoil the next frame, so long captions are cut short.
fn in_place(lines: [Str], picture_width: Int) -> Text {
  needed = TerminalTooSmall { columns: picture_width + 1, rows: lines.size + 1 }
  var room = Int.max_value()
  if Terminal.size(:output) is :ok(columns, rows) {
    if columns < needed.columns or rows < needed.rows { fail needed }
    room = columns - 1
  }

  var frame = copy go_to_top
  for index, line in lines {
    is_caption = index >= lines.size - performance.caption_count
    frame.add(if is_caption { unicode.truncate(line, room, ellipsis: "") } else { line })
    frame.add("{clear_to_edge}\n")
  }

  frame
}

// What's buffered is written before the next sleep.
fn print(text: [u8]) { io.with_stdout(add => add(text)) }
