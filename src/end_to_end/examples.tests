// The scripts in examples/.
import server/scenarios { run_command }
import ./helpers { with_script }

const readme: [u8] = embed "../../README.md"
const ghost: [u8] = embed "../../examples/ghost.theater"
const lighthouse: [u8] = embed "../../examples/lighthouse.theater"
const hall: [u8] = embed "../../examples/haunted_hall.theater"

fn as_code_block(text: Str) -> Text {
  text.lines().map(line => if line.is_empty() { "\n" } else { "    {line}\n" }).join("")
}

test "README.md shows its first script as it is, and the cue sheet that it gets" with scenarios {
  with_script(ghost.utf8_lossy(), () => {
    planned = run_command("plan in")
    expect planned.exit_code == 0
    for shown in [ghost.utf8_lossy(), planned.stdout] {
      expect readme.contains("\n\n{as_code_block(shown)}\n")
    }
  })
}

test "the example hides its serpent in a cloud, and needs the curtain only for its moon"
    with scenarios {
  with_script(lighthouse.utf8_lossy(), () => {
    sheet = run_command("plan in").stdout
    expect sheet.count("open change") == 3 and sheet.count("cloud    flies down") == 2
    expect sheet.contains("nothing can hide moon") and sheet.ends_with("498 ticks, 1 curtain\n")
  })
}

test "the example with seats hides its ghost behind a screen, and needs the curtain for one seat"
    with scenarios {
  with_script(hall.utf8_lossy(), () => {
    sheet = run_command("plan in").stdout
    expect sheet.contains("screen   slides right from 0 to 13")
    expect sheet.contains("nothing can hide lamp from left")
      and sheet.ends_with("114 ticks, 1 curtain\n")
    for (name, sees_lamp) in [("left", true), ("right", false), ("balcony", false)] {
      expect run_command("show in --seat {name}").stdout.contains(".o.") == sees_lamp
    }
  })
}
