// The one scale that turns every volume into a thickness.
import ./budget { Volume }
import ./png

// Thicknesses and vertical positions are measured in subpixels, this many to a pixel.
pub const subpixels = 256

// The scale that's chosen by default draws the largest place at most this many pixels thick.
const default_thickness = 400

// The volume that one pixel of thickness stands for.
pub type Scale = Decimal(2) where it > 0, "must be above 0"

// Returns the finest scale with one significant digit at which `largest` fits.
pub fn choose(largest: Volume) -> Scale {
  hundredths = max(largest.ceil_div(default_thickness / 100), 1)
  Scale.units(hundredths.round_up(leading_power_of_ten(hundredths)))
}

// A place that fails this can't fit in any picture, and laying it out might overflow.
pub fn can_show(scale: Scale, volume: Volume) -> Bool {
  i128(volume) * 100 <= i128(scale.units) * png.longest_side
}

// Returns the largest volume with one significant digit that fits in so many pixels, or else 1.
pub fn round_volume(scale: Scale, pixels: Int) -> Volume {
  require 0 <= pixels <= 100

  most = max(Int(i128(scale.units) * pixels / 100), 1)
  most - most % leading_power_of_ten(most)
}

fn leading_power_of_ten(number: Int) -> Int {
  var power = 1
  while power <= number / 10 { power *= 10 }
  power
}

// Returns a volume's thickness in subpixels, rounded down.
pub fn thickness(scale: Scale, volume: Volume) -> Int {
  claim result == exact_thickness(scale, volume)

  Int(i128(volume) * 100 * subpixels / scale.units)
}

pub spec fn exact_thickness(scale: Scale, volume: Int) -> Int {
  volume * 100 * subpixels / scale.units
}

pub fn is_too_thin(scale: Scale, volume: Volume) -> Bool {
  // It's too thin exactly when it's less than the volume that one pixel stands for.
  claim result == (volume * 100 < scale.units)

  thickness(scale, volume) < subpixels
}

// Says whether a volume is thick enough to need no dashes, but too narrow to show in a light color.
pub fn is_narrow(scale: Scale, volume: Volume) -> Bool {
  claim result == (scale.units <= volume * 100 < 3 * scale.units)

  subpixels <= thickness(scale, volume) < 3 * subpixels
}

// Returns the edges of ribbons that lie one below another. Ribbon i lies between edges i and i + 1,
// so neighbors share an edge. The running total is what's rounded, since the errors of rounding
// each ribbon would add up differently on the two sides of a junction.
pub fn stack(scale: Scale, volumes: [Volume]) -> List<Int> {
  claim result.size == volumes.size + 1
  claim every at, edge in result { edge == exact_thickness(scale, volumes[..at].sum()) }

  var edges: List<Int> = [0], total: Volume = 0
  for done, volume in volumes {
    invariant total == volumes[..done].sum() and edges.size == done + 1

    total += volume
    edges.push(thickness(scale, total))
  }

  edges
}

// Wherever a ribbon is in its stack, it's within a subpixel of its own volume's thickness. The
// claims on `Diagram.to_scene` say so only of flows, and this covers stubs too.
pub proof fn keeps_to_scale(scale: Scale, volumes: List<Volume>, at: Size) {
  require at < volumes.size
  claim 0
    <= stack(scale, volumes)[at + 1]
      - stack(scale, volumes)[at]
      - exact_thickness(scale, volumes[at])
    <= 1
}
