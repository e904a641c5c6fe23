// A rectangle of pixels to draw on. Drawing outside it is a bug, and panics.
import ./font

pub data Color { red: u8, green: u8, blue: u8 }

// `bytes` is in a PPM's order: red, green and blue for each pixel, a row at a time from the top.
pub type Canvas { width: Int, height: Int, pub readonly bytes: List<u8> }

pub fn Canvas.new(width: Int, height: Int, background: Color) -> Canvas {
  var canvas = Canvas { width, height, bytes: List.filled(width * height * 3, u8(0)) }
  canvas.fill(0, 0, width, height, background)
  canvas
}

pub fn Canvas.fill(edit self, left: Int, top: Int, width: Int, height: Int, color: Color) {
  require 0 <= left <= left + width <= @width, 0 <= top <= top + height <= @height

  for y in top..top + height {
    for x in left..left + width {
      at = (y * @width + x) * 3
      @bytes[at] = color.red
      @bytes[at + 1] = color.green
      @bytes[at + 2] = color.blue
    }
  }
}

// Each dot of the font becomes a square that's `scale` pixels across.
pub fn Canvas.write(edit self, left: Int, top: Int, letters: [Char], scale: Int, color: Color) {
  for index, letter in letters {
    start = left + index * (font.width + 1) * scale
    for y in 0..font.height {
      for x in 0..font.width {
        if font.has_ink(letter, x, y) {
          @fill(start + x * scale, top + y * scale, scale, scale, color)
        }
      }
    }
  }
}

pub fn text_width(letter_count: Int, scale: Int) -> Int {
  if letter_count == 0 { 0 } else { (letter_count * (font.width + 1) - 1) * scale }
}
