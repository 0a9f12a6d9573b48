// The scripts in examples/.
import server/scenarios { run_command }
import ./helpers { with_script }

const lighthouse: [u8] = embed "../../examples/lighthouse.theater"

const hall: [u8] = embed "../../examples/haunted_hall.theater"

test "the example hides its serpent in a cloud, and needs the curtain only for its moon"
    with scenarios {
  with_script(lighthouse.utf8_lossy(), () => {
    sheet = run_command("plan in").stdout
    expect sheet.count("open change") == 3 and sheet.count("cloud    flies down") == 2
    expect sheet.contains("nothing can hide moon") and sheet.ends_with("498 ticks, 1 curtain\n")
  })
}

test "the example with seats hides its ghost behind a screen, and needs the curtain for one seat"
    with scenarios {
  with_script(hall.utf8_lossy(), () => {
    sheet = run_command("plan in").stdout
    expect sheet.contains("screen   slides right from 0 to 13")
    expect sheet.contains("nothing can hide lamp from left")
      and sheet.ends_with("114 ticks, 1 curtain\n")
    for (name, sees_lamp) in [("left", true), ("right", false), ("balcony", false)] {
      expect run_command("show in --seat {name}").stdout.contains(".o.") == sees_lamp
    }
  })
}
