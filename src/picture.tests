import ./canvas { Color }
import ./helpers { date }
import ./register { Amendment }
import ./survey { Age }

data Image { width: Int, height: Int, pixels: List<u8> }

fn Image.at(self, x: Int, y: Int) -> Color {
  start = (y * @width + x) * 3
  Color { red: @pixels[start], green: @pixels[start + 1], blue: @pixels[start + 2] }
}

fn chapter_of(name: Text, ages: [Years?]) -> Chapter {
  since = Amendment { date: date("1900-01-01"), ordinance: "1", number: "1" }
  sections = ages.map(age => Section {
    number: "1",
    heading: "",
    age: age.map(years => Age { years, since }),
  })

  Chapter { name, sections }
}

// Draws the map and reads it back, as a PPM viewer would.
fn render(chapters: [Chapter], style: Style) -> Image {
  var file = List<u8>()
  write(chapters, date("2027-01-07"), style, bytes => file.extend(bytes))
  sizes = file.split('\n').get(1) else panic("a PPM has a header")
  [width, height] = sizes.words().filter_map(word => word.to_int()) else panic("it has two sizes")
  pixels = file.strip_prefix("P6\n{width} {height}\n255\n") else panic("its header is P6's")
  if pixels.size != width * height * 3 { panic("its pixels fill it exactly") }
  Image { width, height, pixels }
}

// Finds the cells below the header by looking for squares, and returns each row's colors.
fn rows_in(image: Image) -> List<List<Color>> {
  var rows = List<List<Color>>()
  for y in header_height..image.height {
    var row = List<Color>()
    for x in 1..image.width - cell_size {
      color = image.at(x, y)
      if color == palette.paper or image.at(x - 1, y) == color { continue }
      if image.at(x, y - 1) != palette.paper { continue }
      if every i in 0..cell_size { image.at(x + i, y) == color and image.at(x, y + i) == color } {
        row.push(color)
      }
    }

    if not row.is_empty() { rows.push(row) }
  }

  rows
}

type FewColumns = Int where 1 <= it <= 5
type FewAges = List<Years?> where 1 <= it.size <= 6
type FewChapters = List<(Text, FewAges)> where 1 <= it.size <= 3

test "each section has one cell of its age's color, and each chapter starts a row" (
  drawn: FewChapters,
  columns: FewColumns,
  ancient: Years,
) {
  style = Style { columns, ancient: max(ancient, 1) }
  var expected = List<List<Color>>()
  for (_, ages) in drawn {
    for at, age in ages {
      if at % columns == 0 { expected.push([]) }
      color = if age is some(years) {
        palette.for_age(years, style.ancient)
      } else {
        palette.undated
      }

      expected[expected.size - 1].push(color)
    }
  }

  chapters = drawn.map(((name, ages)) => chapter_of(name, ages))
  expect rows_in(render(chapters, style)) == expected
}

test "a cell shows its age, or a question mark" {
  (age, caption, left, top, scale): (Years?, Str, Int, Int, Int) =
    each((7, "7", 10, 8, 2), (95, "95", 4, 8, 2), (120, "120", 6, 11, 1), (none, "?", 10, 8, 2))
  var drawn = Canvas.new(cell_size, cell_size, palette.paper)
  draw_cell(edit drawn, 0, 0, age, 60)

  color = if age is some(years) { palette.for_age(years, 60) } else { palette.undated }
  var expected = Canvas.new(cell_size, cell_size, color)
  expected.write(left, top, caption.char_list(), scale, palette.ink_on(color))
  expect drawn.bytes == expected.bytes
}

test "a long name is cut short" {
  expect label_of("a".repeat(32)) == "A".repeat(32).char_list()
  expect label_of("a".repeat(33)) == "{"A".repeat(31)}…".char_list()
}
