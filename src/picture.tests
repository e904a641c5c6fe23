import server/scenarios { read_file_bytes, run_command, write_file }
import ./canvas { Color }
import ./helpers { chapter_of, date }
import ./main { Files, command, sample, with_files }

data Image { width: Int, height: Int, pixels: List<u8> }

fn Image.at(self, x: Int, y: Int) -> Color {
  start = (y * @width + x) * 3
  Color { red: @pixels[start], green: @pixels[start + 1], blue: @pixels[start + 2] }
}

fn Image.crop(self, left: Int, top: Int, width: Int, height: Int) -> List<u8> {
  var pixels = List<u8>()
  for y in top..top + height {
    start = (y * @width + left) * 3
    pixels.extend(@pixels[start..start + width * 3])
  }

  pixels
}

// Whether a line of the image, `width` pixels long, has this text at its left and nothing else.
fn Image.reads(self, left: Int, top: Int, width: Int, text: Str, color: Color) -> Bool {
  var line = Canvas.new(width, 14, palette.paper)
  line.write(0, 0, text.char_list(), 2, color)
  @crop(left, top, width, 14) == line.bytes
}

// Draws the map and reads it back, as a PPM viewer would.
fn render(chapters: [Chapter], style: Style) -> Image {
  var file = List<u8>()
  write(chapters, date("2027-01-07"), style, bytes => file.extend(bytes))
  sizes = file.split('\n').get(1) else panic("a PPM has a header")
  [width, height] = sizes.words().filter_map(word => word.to_int()) else panic("it has two sizes")
  pixels = file.strip_prefix("P6\n{width} {height}\n255\n") else panic("its header is P6's")
  if pixels.size != width * height * 3 { panic("its pixels fill it exactly") }
  Image { width, height, pixels }
}

data Cell { left: Int, top: Int, color: Color }

// Finds the rows of cells below the header, by looking for squares.
fn rows_in(image: Image) -> List<List<Cell>> {
  var rows = List<List<Cell>>()
  for y in header_height..image.height {
    var row = List<Cell>()
    for x in 1..image.width - cell_size {
      color = image.at(x, y)
      if color == palette.paper or image.at(x - 1, y) == color { continue }
      if image.at(x, y - 1) != palette.paper { continue }
      if every i in 0..cell_size { image.at(x + i, y) == color and image.at(x, y + i) == color } {
        row.push(Cell { left: x, top: y, color })
      }
    }

    if not row.is_empty() { rows.push(row) }
  }

  rows
}

type FewColumns = Int where 1 <= it <= 5
type FewAges = List<Years?> where 1 <= it.size <= 6
type FewChapters = List<(Text, FewAges)> where 1 <= it.size <= 3

test "each section has one cell of its age's color, and each chapter starts a row" (
  drawn: FewChapters,
  columns: FewColumns,
  ancient: Years,
) {
  style = Style { columns, ancient: max(ancient, 1) }
  var expected = List<List<Color>>()
  for (_, ages) in drawn {
    for at, age in ages {
      if at % columns == 0 { expected.push([]) }
      color = if age is some(years) {
        palette.for_age(years, style.ancient)
      } else {
        palette.undated
      }

      expected[expected.size - 1].push(color)
    }
  }

  chapters = drawn.map(((name, ages)) => chapter_of(name, ages))
  expect rows_in(render(chapters, style)).map(row => row.map(cell => cell.color)) == expected
}

test "a cell shows its age, or a question mark" {
  (age, caption, left, top, scale): (Years?, Str, Int, Int, Int) =
    each((7, "7", 10, 8, 2), (95, "95", 4, 8, 2), (120, "120", 6, 11, 1), (none, "?", 10, 8, 2))
  var drawn = Canvas.new(cell_size, cell_size, palette.paper)
  draw_cell(edit drawn, 0, 0, age, 60)

  color = if age is some(years) { palette.for_age(years, 60) } else { palette.undated }
  var expected = Canvas.new(cell_size, cell_size, color)
  expected.write(left, top, caption.char_list(), scale, palette.ink_on(color))
  expect drawn.bytes == expected.bytes
}

test "a long name is cut short" {
  expect label_of("a".repeat(32)) == "A".repeat(32).char_list()
  expect label_of("a".repeat(33)) == "{"A".repeat(31)}…".char_list()
}

type Name = short | long | too_long
type NamedChapters = List<(Name, FewAges)> where 1 <= it.size <= 3

test "each chapter's label is beside its own first row, and each cell has its own age" (
  drawn: NamedChapters,
  columns: FewColumns,
) {
  var chapters = List<Chapter>(), expected = List<(Text, List<Years?>)>()
  for at, (length, ages) in drawn {
    (name, label): (Str, Str) = match length {
      :short => ("Cafés", "CAFES")
      :long => ("Streets, Sidewalks and Bridges", "STREETS, SIDEWALKS AND BRIDGES")
      :too_long => ("Streets, Sidewalks and Viaducts", "STREETS, SIDEWALKS AND VIADUC…")
    }

    chapters.push(chapter_of("{at + 1} {name}", ages))
    for row, chunk in ages.chunks(columns) {
      expected.push((if row == 0 { "{at + 1} {label}" } else { "" }, copy chunk))
    }
  }

  image = render(chapters, Style { columns, ancient: 60 })
  rows = rows_in(image)
  expect rows.map(row => row.size) == expected.map(row => row.1.size)
  for at, (label, ages) in expected {
    first = rows[at][0]
    expect first.left == rows[0][0].left
    expect image.reads(margin, first.top + 8, first.left - margin, label, palette.ink)
    for column, cell in rows[at] {
      var alone = Canvas.new(cell_size, cell_size, palette.paper)
      draw_cell(edit alone, 0, 0, ages[column], 60)
      expect image.crop(cell.left, cell.top, cell_size, cell_size) == alone.bytes
    }
  }
}

// Where the key's ramp and the captions below it are.
const key_y = 78
const captions_y = 114

fn is_between(color: Color, lighter: Color, darker: Color) -> Bool {
  darker.red <= color.red <= lighter.red
    and darker.green <= color.green <= lighter.green
    and darker.blue <= color.blue <= lighter.blue
}

test "each cell's color is at its age's place on the key, which ends at the ancient age" {
  ancient = each(1, 7, 60, 90, 9999)
  var ages = List.filled_by(13, step => step * ancient / 12)
  ages.extend([ancient - 1, min(ancient + 1, 9999), 9999])
  image = render([chapter_of("A", ages.map(age => some(age)))], Style { columns: 30, ancient })

  key = List
    .filled_by(image.width, x => image.at(x, key_y))
    .split_where(color => color == palette.paper)
    .filter(run => not run.is_empty())[0]
    .list()
  last = key.size - 1
  for at, cell in rows_in(image)[0] {
    place = min(ages[at], ancient) * last
    expect is_between(cell.color, key[place / ancient], key[place.ceil_div(ancient)])
  }

  darkest = "{ancient}+ ANCIENT"
  width = text_width(darkest.size, 2)
  expect image.reads(margin, captions_y, key.size - width, "0 FRESH", palette.faint_ink)
  expect image.reads(margin + key.size - width, captions_y, width, darkest, palette.faint_ink)
}

test "the header has the title, the as-of date, and a cell like an undated section's" {
  image = render([chapter_of("A", [none])], Style { columns: 30, ancient: 60 })
  line = image.width - margin
  expect image.reads(margin, 24, line, "YEARS SINCE LAST SUBSTANTIVE AMENDMENT", palette.ink)
  expect image.reads(margin, 46, line, "AS OF 2027-01-07", palette.faint_ink)

  cell = rows_in(image)[0][0]
  expect image.crop(416, key_y, cell_size, cell_size)
    == image.crop(cell.left, cell.top, cell_size, cell_size)
  expect image.reads(456, key_y + 8, image.width - 456, "UNDATED", palette.faint_ink)
}

test "the saved map has the sections' ages in code order, as the options ask" with scenarios {
  (options, columns, ancient) = each(("", 30, 60), (" --columns 3 --ancient 40", 3, 40))
  chapters = [chapter_of("6 Animals", [38, 11, 95, none]), chapter_of("8 Noise", [1])]
  var expected = List<u8>()
  style = Style { columns, ancient }
  write(chapters, date("2027-01-07"), style, bytes => expected.extend(bytes))
  with_files(sample, () => {
    expect run_command("{command}{options}").exit_code == 0
    expect read_file_bytes("map.ppm") == expected
  })
}

test "a fraction or a raised digit doesn't give a chapter another number on the map"
    with scenarios {
  (name, alike) = each(("Chapter 2½", "Chapter 2 1/2"), ("Chapter 6¹", "Chapter 6?"))
  with_files(Files("chapter,section\n{alike},1\n", []), () => {
    expect run_command(command).exit_code == 0
    map = read_file_bytes("map.ppm")

    write_file("sections.csv", "chapter,section\n{name},1\n")
    expect run_command(command).stdout.ends_with("\n{name} (1 section)\n  undated: 1\n")
    expect read_file_bytes("map.ppm") == map
  })
}
