const black = Color { red: 0, green: 0, blue: 0 }
const white = Color { red: 255, green: 255, blue: 255 }

test "pixels are stored in a PPM's order" {
  var canvas = Canvas.new(2, 2, black)
  canvas.fill(1, 0, 1, 1, Color { red: 1, green: 2, blue: 3 })
  expect canvas.bytes == [0, 0, 0, 1, 2, 3, 0, 0, 0, 0, 0, 0]
}

test "text fills just the width that's measured for it" {
  var canvas = Canvas.new(text_width(2, 1), font.height, white)
  canvas.write(0, 0, ['L', '7'], 1, black)
  dots = canvas.bytes.chunks(3).map(pixel => if pixel[0] == 0 { "#" } else { "." })
  expect dots.chunks(canvas.width).map(row => row.join("")) == [
    "#.....#####",
    "#.........#",
    "#........#.",
    "#.......#..",
    "#......#...",
    "#......#...",
    "#####..#...",
  ]
}
