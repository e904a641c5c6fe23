// The map, as a binary PPM. It's drawn a strip at a time, so that a large one is never in memory.
import time { Date }
import ./age { Years }
import ./canvas { Canvas, text_width }
import ./font
import ./palette
import ./survey { Chapter, Section }

pub data Style { columns: Int, ancient: Years } where columns > 0 and ancient > 0

// Lengths are in pixels.
const margin = 24
const cell_size = 30
const cell_pitch = 32
const chapter_gap = 8
const label_gap = 14
const header_height = 150
const ramp_width = 360
const text_scale = 2
const text_inset = (cell_size - font.height * text_scale) / 2

const max_label_letters = 32
const title = "Years since last substantive amendment"
const header_width = 520

pub fn write<E>(chapters: [Chapter], as_of: Date, style: Style, add: fn([u8]) fails E) fails E {
  labels = chapters.map(chapter => label_of(chapter.name))
  longest_label = labels.map(label => label.size).max() else 0
  longest_chapter = chapters.map(chapter => chapter.sections.size).max() else 0
  grid_left = margin + text_width(longest_label, text_scale) + label_gap
  grid_right = grid_left + min(longest_chapter, style.columns) * cell_pitch
  width = max(grid_right, margin + header_width) + margin
  rows = chapters.sum(chapter => chapter.sections.size.ceil_div(style.columns))
  height = header_height + rows * cell_pitch + chapters.size * chapter_gap + margin

  add("P6\n{width} {height}\n255\n")
  add(header(width, as_of, style.ancient).bytes)
  for index, chapter in chapters {
    for row, sections in chapter.sections.chunks(style.columns) {
      var strip = Canvas.new(width, cell_pitch, palette.paper)
      if row == 0 {
        strip.write(margin, text_inset, labels[index], text_scale, palette.ink)
      }

      for column, section in sections {
        draw_cell(edit strip, grid_left + column * cell_pitch, 0, section.age?.years, style.ancient)
      }

      add(strip.bytes)
    }

    add(Canvas.new(width, chapter_gap, palette.paper).bytes)
  }

  add(Canvas.new(width, margin, palette.paper).bytes)
}

fn label_of(name: Str) -> List<Char> {
  var letters = font.letters(name)
  if letters.size > max_label_letters {
    letters.truncate(max_label_letters - 1)
    letters.push('…')
  }

  letters
}

fn draw_cell(edit strip: Canvas, left: Int, top: Int, age: Years?, ancient: Years) {
  (color, caption) = match age {
    some(years) => (palette.for_age(years, ancient), "{years}")
    none => (palette.undated, "?")
  }

  strip.fill(left, top, cell_size, cell_size, color)
  scale = if caption.size <= 2 { text_scale } else { 1 }
  strip.write(
    left + (cell_size - text_width(caption.size, scale)) / 2,
    top + (cell_size - font.height * scale) / 2,
    caption.char_list(),
    scale,
    palette.ink_on(color),
  )
}

// The title, the date and the key to the colors.
fn header(width: Int, as_of: Date, ancient: Years) -> Canvas {
  var strip = Canvas.new(width, header_height, palette.paper)
  strip.write(margin, margin, font.letters(title), text_scale, palette.ink)
  write_note(edit strip, margin, margin + 22, "As of {as_of}")

  key_top = margin + 54
  for x in 0..ramp_width {
    strip.fill(margin + x, key_top, 1, cell_size, palette.for_age(x, ramp_width - 1))
  }

  ends_top = key_top + cell_size + 6
  darkest = "{ancient}+ ancient"
  darkest_left = margin + ramp_width - text_width(darkest.size, text_scale)
  write_note(edit strip, margin, ends_top, "0 fresh")
  write_note(edit strip, darkest_left, ends_top, darkest)

  undated_left = margin + ramp_width + cell_pitch
  draw_cell(edit strip, undated_left, key_top, none, ancient)
  write_note(edit strip, undated_left + cell_size + 10, key_top + text_inset, "undated")
  strip
}

fn write_note(edit strip: Canvas, left: Int, top: Int, text: Str) {
  strip.write(left, top, font.letters(text), text_scale, palette.faint_ink)
}
