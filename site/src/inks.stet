// The colors that a print can be made in.

pub data Color { red: Int, green: Int, blue: Int }

fn hex(code: Int) -> Color {
  Color { red: code >> 16, green: (code >> 8) & 0xff, blue: code & 0xff }
}

fn mix_channel(from: Int, to: Int, part: F64) -> Int {
  (F64(from) + (F64(to) - F64(from)) * part).round().to_int_clamped(0, 255)
}

fn Color.mix(self, other: Color, part: F64) -> Color {
  Color {
    red: mix_channel(@red, other.red, part),
    green: mix_channel(@green, other.green, part),
    blue: mix_channel(@blue, other.blue, part),
  }
}

pub fn Color.deepened(self, amount: F64) -> Color { @mix(hex(0x140c14), amount) }

// A paler tone of the color, or a darker one if it's too pale for that to show.
pub fn Color.contrasted(self, amount: F64) -> Color {
  is_pale = 0.3 * F64(@red) + 0.59 * F64(@green) + 0.11 * F64(@blue) > 215.0
  if is_pale { @deepened(amount / 2.0) } else { @mix(hex(0xfff8e0), amount) }
}

// The shades run from a serpent's first skin to its last.
pub table Ink | label: Str  | paper: Literal | line: Literal | body: Literal | shades: [Int; 5] {
  verdigris   | "Verdigris" | "#f4ecd8"      | "#12343b"     | "#c2402a"     | [0x123f4d, 0x1b7a78, 0x6fb590, 0xe9d27c, 0xe2823a]
  ember       | "Ember"     | "#f7ecdc"      | "#38142c"     | "#17756f"     | [0x42184a, 0x9c2450, 0xdf5338, 0xf5a13d, 0xfbe6a2]
  woad        | "Woad"      | "#f1f0e8"      | "#11224d"     | "#d9622b"     | [0x14285e, 0x27559c, 0x5b93c9, 0xa9cde2, 0xf4f3e6]
  graphite    | "Graphite"  | "#f3f0e9"      | "#1f1d1b"     | "#b3261e"     | [0xe9e4d8, 0xc2bcb0, 0x8f8a81, 0x57534e, 0x22201e]
  nocturne    | "Nocturne"  | "#12132a"      | "#e8d9a8"     | "#d8483a"     | [0x2a2466, 0x62359a, 0xc04a92, 0xf39169, 0xfde8a6]
}

// `progress` runs from 0 to 1.
pub fn Ink.shade(self, progress: F64) -> Color {
  position = progress.clamp(0.0, 1.0) * 4.0
  stop = position.to_int_clamped(0, 3)
  hex(@shades[stop]).mix(hex(@shades[stop + 1]), position - F64(stop))
}

test "the shades run from the first to the last, and stop there" {
  expect Ink.woad.shade(0.0) == hex(0x14285e) and Ink.woad.shade(0.5) == hex(0x5b93c9)
  expect Ink.woad.shade(1.0) == hex(0xf4f3e6) and Ink.woad.shade(7.0) == hex(0xf4f3e6)
  expect Ink.woad.shade(0.125).red == 30
}
