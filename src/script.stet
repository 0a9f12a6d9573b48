// Reads the text that describes a theater. README.md has the format.
import ./seat { Seat, Viewpoint, max_slant }
import ./theater { Color, Layer, Motor, Piece, Scene, Theater, Travel, max_number }

const printable = ascii_set_where(symbol => symbol is ' '..='~')

pub data Mistake { line: Int, message: Text }

type Section = top | piece | scene

pub type Reader {
  theater: Theater,
  line: Int = 0,
  section: Section = :top,
  section_line: Int = 0,
  given: Set<Text> = Set(),  // what this section has set, so that nothing is set twice
  glass: List<u8> = [],      // the characters that are glass, in every piece
  piece_ids: Map<Text, Int> = Map(),
  last_set: List<Int> = [],  // the line that began the last scene to set each piece
}

// A script is read a line at a time, so that it needn't all be in memory.
pub fn Reader.new() -> Reader {
  Reader {
    theater: Theater {
      width: 0,
      height: 0,
      clutch_ticks: 2,
      paints: Map(),
      pieces: [],
      scenes: [],
    },
  }
}

pub fn Reader.finish(take self) -> Theater {
  @end_section()
  if @theater.scenes.is_empty() { fail @mistake("there's no scene") }
  take @theater
}

fn Reader.mistake(self, message: Str) -> Mistake { Mistake { line: max(@line, 1), message } }

pub fn Reader.read_line(edit self, line: Str) {
  @line += 1
  if line.trim_start().strip_prefix("|") is some(row) { return @add_row(row.trim_end()) }

  // Nearly every line has three words or fewer, and then they need no list.
  command = if line.has('/') { line.cut_text("//").0 } else { line }
  var few: [Str; 3] = ["", "", ""], count = 0
  for word in command.words() {
    if count == few.size { return @read_words(command.words().list()) }
    few[count] = word
    count += 1
  }

  @read_words(few[..count])
}

fn Reader.read_words(edit self, words: [Str]) {
  match words {
    [] => {}
    ["piece", name] => @begin_piece(name)
    ["scene", _, ..] => @begin_scene(words[1..].join(" "))
    else => match @section {
      :top => @read_setting(words)
      :piece => @read_piece_line(words)
      :scene => @read_scene_line(words)
    }
  }
}

fn Reader.read_setting(edit self, words: [Str]) {
  match words {
    ["opening", width, height] => {
      @give("opening")
      @theater.width = @number(width, 1)
      @theater.height = @number(height, 1)
      @theater.pieces.push(theater.new_curtain(@theater.height))
    }
    ["clutch", ticks] => {
      @give("clutch")
      @theater.clutch_ticks = @number(ticks, 1)
    }
    ["paint", symbol, hex] => {
      @give("paint {symbol}")
      if symbol.size != 1 { fail @mistake("a paint is for one ASCII character") }
      if @glass.has(symbol[0]) { fail @mistake("{symbol} can't be both glass and paint") }
      color = parse_color(hex) else fail @mistake("a color is six hex digits, such as 2e7d32")
      @theater.paints[symbol[0]] = color
    }
    ["glass", symbol] => {
      @give("glass {symbol}")
      if symbol.size != 1 { fail @mistake("glass is for one ASCII character") }
      if @theater.paints.has(symbol[0]) { fail @mistake("{symbol} can't be both glass and paint") }
      @glass.push(symbol[0])
    }
    ["seat", name, right, up] => {
      @check_printable(name)
      @give("seat {name}")
      viewpoint = Viewpoint {
        right: @number(right, -max_slant, max_slant),
        up: @number(up, -max_slant, max_slant),
      }

      @theater.seats.push(Seat { name, viewpoint })
    }
    else => fail @mistake(
      "expected opening WIDTH HEIGHT, clutch TICKS, paint CHARACTER COLOR, glass CHARACTER, "
        + "seat NAME RIGHT UP, piece NAME or scene TITLE"
    )
  }
}

fn parse_color(hex: Str) -> Color? {
  if hex.size != 6 { return none }
  rgb = try hex.parse_digits(16)
  Color { red: u8.wrap(rgb >> 16), green: u8.wrap(rgb >> 8), blue: u8.wrap(rgb) }
}

fn Reader.begin_piece(edit self, name: Str) {
  if @section is :scene { fail @mistake("the pieces have to come before the scenes") }
  @begin_section(:piece, name)
  if name == "curtain" or @piece_ids.has(name) { fail @mistake("the name {name} is taken") }
  @piece_ids[name] = @theater.pieces.size
  @theater.pieces.push(Piece { name, glass: @glass })
}

fn Reader.piece(self) -> edit Piece { @theater.pieces[@theater.pieces.size - 1] }

fn Reader.read_piece_line(edit self, words: [Str]) {
  match words {
    ["at", x, y, z] => {
      @give("at")
      @piece().x = @number(x, -max_number)
      @piece().y = @number(y, -max_number)
      @piece().z = @number(z, 1)
    }
    ["slide", cells] => @set_travel(:slide(@number(cells, -max_number)))
    ["fly", cells] => @set_travel(:fly(@number(cells, -max_number)))
    ["turn", notches] => @set_travel(:turn(@number(notches, 2)))
    ["pace", ticks] => {
      @give("pace")
      @piece().pace = @number(ticks, 1)
    }
    ["motors", _, ..] => {
      @give("motors")
      motors = words[1..].map(letter => @motor(letter))
      @piece().motors = Motor.all.filter(motor => motors.has(motor))
    }
    ["secret"] => @piece().is_secret = true
    ["mark", name, notch] => {
      @give("mark {name}")
      if name.to_int() is not none { fail @mistake("a mark's name can't be a number") }
      @check_printable(name)
      marked = @number(notch, 0, @piece().notch_count() - 1)
      @piece().marks[name] = marked
    }
    ["layer", cells] => {
      thickness = @number(cells, 1)
      @piece().layers.push(Layer { thickness })
    }
    else => fail @mistake(
      "expected at X Y DEPTH, slide CELLS, fly CELLS, turn NOTCHES, "
        + "pace TICKS, motors LETTERS, secret, mark NAME NOTCH, layer CELLS or a row after |"
    )
  }
}

fn Reader.set_travel(edit self, travel: Travel) {
  @give("the piece's travel")
  @piece().travel = travel
}

fn Reader.motor(self, letter: Str) -> Motor {
  Motor.from_name(letter.lower_ascii()) else fail @mistake("the motors are A, B and C")
}

fn Reader.add_row(edit self, row: Str) {
  if @section is not :piece { fail @mistake("a row of a picture has to be in a piece") }
  edit layers = @piece().layers
  if layers.is_empty() { layers.push(Layer { thickness: 1 }) }
  edit rows = layers[layers.size - 1].rows
  if rows.last() is some(above) and above.value == row { return rows.push(copy above) }
  rows.push(Frozen.of(copy row))
  if row.bytes.skip(0, printable) < row.size {
    fail @mistake("a picture can only have printable ASCII characters and spaces")
  }
}

// A piece stays where the last scene had it, unless this one sets it.
fn Reader.begin_scene(edit self, name: Str) {
  @begin_section(:scene, name)
  notches = if @theater.scenes.last() is some(last) {
    copy last.notches
  } else {
    List.filled(@theater.pieces.size, 0)
  }

  @last_set.grow_to(notches.size, 0)
  @theater.scenes.push(Scene { name, notches })
}

fn Reader.scene(self) -> edit Scene { @theater.scenes[@theater.scenes.size - 1] }

fn Reader.read_scene_line(edit self, words: [Str]) {
  match words {
    ["hold", ticks] => {
      @give("hold")
      @scene().hold = @number(ticks, 1)
    }
    ["within", ticks] => {
      @give("within")
      @scene().limit = @number(ticks, 0)
    }
    ["set", name, place] => {
      id = @piece_ids.get(name) else fail @mistake("there's no piece named {name}")
      if replace(edit @last_set[id], @section_line) == @section_line {
        fail @mistake("the place of {name} is given twice")
      }

      notch = @notch(@theater.pieces[id], place)
      @scene().notches[id] = notch
    }
    else => fail @mistake("expected hold TICKS, within TICKS or set PIECE PLACE")
  }
}

fn Reader.notch(self, piece: Piece, place: Str) -> Int {
  if place.to_int() is not none { return @number(place, 0, piece.notch_count() - 1) }
  piece.marks.get(place) else fail @mistake("{piece.name} has no mark named {place}")
}

fn Reader.begin_section(edit self, section: Section, name: Str) {
  @end_section()
  @check_printable(name)
  @section = section
  @section_line = @line
  @given.clear()
}

fn Reader.end_section(self) {
  if @theater.pieces.is_empty() { fail @mistake("opening WIDTH HEIGHT has to come first") }
  if @section is not :piece { return }

  if not @given.has("at") {
    fail Mistake { line: @section_line, message: "{@piece().name} needs at X Y DEPTH" }
  }

  if @piece().layers.all(layer => layer.rows.all(row => row.is_empty())) {
    fail Mistake { line: @section_line, message: "{@piece().name} has no picture" }
  }
}

fn Reader.give(edit self, what: Str) {
  if @given.has(what) { fail @mistake("{what} is given twice") }
  @given.add(what)
}

// Names are printed on a terminal, so they mustn't hold its control codes.
fn Reader.check_printable(self, name: Str) {
  if name.chars.any(symbol => symbol.is_unsafe_to_print()) {
    fail @mistake("a name can't have control characters")
  }
}

fn Reader.number(self, word: Str, low: Int, high: Int = max_number) -> Int {
  claim if succeeds { low <= result <= high }

  if word.to_int() is some(number) and low <= number <= high { return number }
  fail @mistake("expected a number from {low} to {high}, but found {word}")
}
