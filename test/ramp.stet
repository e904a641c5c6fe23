// Tries every age on every scale that --ancient allows: an older section is never lighter, and no
// age has the color of an undated section or of the paper.
import /src/palette

fn main() -> u8 {
  for ancient in 1..=9999 {
    var younger = palette.paper
    for age in 0..=ancient {
      color = palette.for_age(age, ancient)
      is_lighter =
        color.red > younger.red or color.green > younger.green or color.blue > younger.blue
      if is_lighter or color == palette.undated or color == palette.paper {
        Log.line("the color for {age} years is wrong, with --ancient {ancient}")
        return 1
      }

      younger = color
    }
  }

  0
}
