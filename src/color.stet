// Colors, and the ways that paint and light change them.
import random { Rng }

pub data Color { red: u8, green: u8, blue: u8 }

// Takes a color written as 0xRRGGBB.
pub fn rgb(code: u32) -> Color {
  Color { red: u8.wrap(code >> 16), green: u8.wrap(code >> 8), blue: u8.wrap(code) }
}

pub fn pick(codes: [u32], edit rng: Rng) -> Color { rgb(codes[rng.below(codes.size)]) }

pub const ink = rgb(0x2a2024)

// Returns the color that's `percent` of the way from this one to `other`.
pub fn Color.mix(self, other: Color, percent: Int) -> Color {
  require 0 <= percent <= 100

  @combine(other, (from, to) => from + (to - from) * percent / 100)
}

pub fn Color.darker(self, percent: Int) -> Color { @mix(ink, percent) }

// Returns how this color looks under a light. White light leaves it as it is.
pub fn Color.lit_by(self, light: Color) -> Color {
  @combine(light, (paint, strength) => paint * strength / 255)
}

// From 0 for black to 255 for white.
pub fn Color.brightness(self) -> Int { (3 * Int(@red) + 6 * Int(@green) + Int(@blue)) / 10 }

fn Color.combine(self, other: Color, channel: fn(Int, Int) -> Int) -> Color {
  Color {
    red: u8(channel(@red, other.red)),
    green: u8(channel(@green, other.green)),
    blue: u8(channel(@blue, other.blue)),
  }
}

expect rgb(0x000000).mix(rgb(0xc86400), 50) == rgb(0x643200)
expect rgb(0x804020).lit_by(rgb(0xff00ff)) == rgb(0x800020)
expect rgb(0xffffff).brightness() == 255
