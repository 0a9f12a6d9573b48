// Scripts, and parts of scripts, that several files' tests share.
import ./helpers { lines }

pub const haunting = """
  opening 6 2
  clutch 1
  paint G ffffff

  piece ghost
    at 0 0 3
    slide 5
    secret
    |G
  piece cloth
    at 0 2 1
    fly -2
    mark up 0
    |~~~~~~

  scene Dusk
    hold 2
  scene Midnight
    set ghost 5
    hold 2
  scene Dawn
    set ghost 0
    within 9
    hold 1
  """

// Its posts are one cell wide, with gaps of two.
pub fn arcade() -> Text {
  lines("""
    opening 40 12
    piece arcade; at 8 0 15; turn 24; motors A
    |#########################
    {"|I  I  I  I  I  I  I  I  I;".repeat(8)}
    piece ghost; at 17 -6 30; fly 6; motors B; secret
    {"|GGGGGG;".repeat(6)}
    scene One; set arcade 1
    scene Two; set ghost 6
    """)
}

// A secret ghost rises by one cell, behind some scenery that the first scene may set. Other
// settings, such as seats, may follow the opening's size.
pub fn rising_ghost(
  opening: Str,
  scenery: Str,
  ghost: Str = "at 1 -1 6; |G",
  setting: Str = "",
) -> Text {
  """
    opening {opening}; clutch 1
    {scenery}
    piece ghost; {ghost}; fly 1; motors B; secret
    scene One; hold 1; {setting}
    scene Two; hold 1; set ghost 1
    """
}

// Its cue sheet, if nothing else has to move.
pub const open_rise = """
  0-0  SCENE 1: One

  1-3  open change, 3 ticks
  1-3    B  ghost    flies up from 0 to 1, unseen
  4-4  SCENE 2: Two

  5 ticks, 0 curtains

  """

// Its cue sheet, if it needs the curtain of an opening of one row.
pub fn curtained_rise(reason: Str) -> Text {
  """
     0-0   SCENE 1: One

     1-9   curtain change, 9 ticks: {reason}
     1-3     A  curtain  flies down from open to closed
     4-6     B  ghost    flies up from 0 to 1, unseen
     7-9     A  curtain  flies up from closed to open
    10-10  SCENE 2: Two

    11 ticks, 1 curtain

    """
}

// The lines for a piece that's a solid rectangle.
pub fn flat(name: Str, width: Int, height: Int, settings: Str) -> Text {
  "piece {name}; {settings}; {"|{"#".repeat(width)};".repeat(height)}"
}

// The lines for a scene that sets p0, p1 and so on.
pub fn scene(name: Str, notches: [Int]) -> Text {
  "scene {name}; {List.filled_by(notches.size, id => "set p{id} {notches[id]};").join("")}"
}
