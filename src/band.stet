// A few whole rows of the picture. Drawing uses the picture's coordinates, and a band keeps the
// part that falls on it.

pub data Color { red: u8, green: u8, blue: u8 }

pub fn rgb(hex: Int) -> Color {
  Color { red: u8(hex >> 16), green: u8.wrap(hex >> 8), blue: u8.wrap(hex) }
}

pub type Band {
  pub readonly width: Int,
  pub readonly top: Int,
  pub readonly bottom: Int,
  pixels: List<u8>,
}

pub spec fn Band.has_shape_of(self, other: Band) -> Bool {
  @width == other.width and @top == other.top and @bottom == other.bottom
}

// The same as `get`, but with an answer for any position.
pub spec fn Band.pixel(self, x: Int, y: Int) -> Color {
  at = 3 * ((y - @top) * @width + x)
  Color {
    red: @pixels.get(at) else 0,
    green: @pixels.get(at + 1) else 0,
    blue: @pixels.get(at + 2) else 0,
  }
}

// Returns a white band.
pub fn Band.new(width: Int, top: Int, height: Int) -> Band {
  Band { width, top, bottom: top + height, pixels: List.filled(3 * width * height, u8(255)) }
}

pub fn Band.into_pixels(take self) -> List<u8> { take @pixels }

fn Band.offset(self, x: Int, y: Int) -> Int {
  require 0 <= x < @width

  3 * ((y - @top) * @width + x)
}

pub fn Band.get(self, x: Int, y: Int) -> Color {
  claim result == @pixel(x, y)

  at = @offset(x, y)
  Color { red: @pixels[at], green: @pixels[at + 1], blue: @pixels[at + 2] }
}

pub fn Band.set(edit self, x: Int, y: Int, color: Color) {
  claim @has_shape_of(old self)
  claim 0 <= x < @width and @pixel(x, y) == color
  claim every column in 0..@width {
    every row in @top..@bottom {
      if column != x or row != y { @pixel(column, row) == (old self).pixel(column, row) }
    }
  }

  at = @offset(x, y)
  @pixels[at..at + 3].copy_from([color.red, color.green, color.blue])
}

pub fn Band.blend(edit self, x: Int, y: Int, color: Color, opacity: u8) {
  @set(x, y, @get(x, y).under(color, opacity))
}

// Returns how a color looks under another. An opacity of 255 hides it.
pub fn Color.under(self, over: Color, opacity: u8) -> Color {
  Color {
    red: mix(@red, over.red, opacity),
    green: mix(@green, over.green, opacity),
    blue: mix(@blue, over.blue, opacity),
  }
}

fn mix(under: u8, over: u8, opacity: u8) -> u8 {
  u8((Int(under) * (255 - opacity) + Int(over) * opacity + 127) / 255)
}

// Returns the opacity of a pixel whose center is `distance` from the middle of a line.
pub fn line_opacity(line_width: F64, distance: F64) -> u8 {
  u8((255.0 * (line_width / 2.0 + 0.5 - distance)).to_int_clamped(0, 255))
}
