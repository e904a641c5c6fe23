// The map's colors.
import shading { Rgb, srgb }
import ./canvas { Color }

pub const paper = Color { red: 255, green: 255, blue: 255 }
pub const ink = Color { red: 38, green: 30, blue: 42 }
pub const faint_ink = Color { red: 112, green: 108, blue: 118 }

// A cool gray, which can't be mistaken for any part of the ramp.
pub const undated = Color { red: 208, green: 216, blue: 226 }

// From fresh to ancient. No channel ever rises, so that older is darker even on a gray printout.
const ramp: [Rgb; 6] = [
  srgb(0xfdf3bc),
  srgb(0xfbc565),
  srgb(0xee8149),
  srgb(0xbf3f48),
  srgb(0x7a1f45),
  srgb(0x2e1035),
]

// Ages from `ancient` up all get the darkest color.
pub fn for_age(age: Int, ancient: Int) -> Color {
  require age >= 0, ancient > 0

  spans = ramp.size - 1
  if age >= ancient { return to_color(ramp[spans]) }
  stop = age * spans / ancient
  to_color(ramp[stop].mix(ramp[stop + 1], F32(age * spans % ancient) / F32(ancient)))
}

// Returns a color for text that can be read on `background`.
pub fn ink_on(background: Color) -> Color {
  if background.green < 100 { paper } else { ink }
}

fn to_color(light: Rgb) -> Color {
  [red, green, blue, _] = light.opaque().to_packed().le_bytes()
  Color { red, green, blue }
}
