// Inputs that several test files share.

import random
import sim
import ./bands { Bands }
import ./blocks { Lanes, Planes, block_bytes }
import ./empty_booth { EmptyBooth }
import ./faults { Color, Levels }
import ./judge { Behind, BlockJudge, Comparison }
import ./layout { Guide, Point }
import ./photo { Photo }
import ./rules { Criteria }

pub fn between(low: Int, high: Int) -> Int { low + Sim.below(high - low + 1) }

// Cuts even a small picture into anything from one band to the most.
pub fn any_bands(photo: Photo) -> Bands {
  Bands.new(photo, min_blocks: photo.rgb.size.ceil_div(192) / between(1, 13))
}

// Returns a valid guide for a picture of at least 3 by 3, from a tiny head to one that fills it.
pub fn any_guide(width: Int, height: Int) -> Guide {
  radius_x = between(1, (width - 1) / 2)
  radius_y = between(1, (height - 1) / 2)
  x = between(radius_x, width - 1 - radius_x)
  y = between(radius_y, height - 1 - radius_y)
  (reach_x, reach_y) = if radius_x == 1 { (1, 0) } else { (radius_x / 2, radius_y / 2) }
  across = between(radius_x.ceil_div(3), 2 * reach_x)
  left = Point { x: x + between(-reach_x, reach_x - across), y: y + between(-reach_y, reach_y) }
  right = Point {
    x: left.x + across,
    y: between(max(y - reach_y, left.y - across + 1), min(y + reach_y, left.y + across - 1)),
  }

  Guide {
    head_center: Point { x, y },
    head_radius_x: radius_x,
    head_radius_y: radius_y,
    eyes: if between(0, 1) == 0 { [left, right] } else { [right, left] },
  }
}

// Returns the guide of a passport photo: a head in the middle, with level eyes.
pub fn centered_guide(width: Int, height: Int) -> Guide {
  center = Point { x: width / 2, y: height * 9 / 20 }
  Guide {
    head_center: center,
    head_radius_x: width / 4,
    head_radius_y: height / 3,
    eyes: [
      Point { ..center, x: center.x - width / 10 },
      Point { ..center, x: center.x + width / 10 },
    ],
  }
}

// Returns the bytes of a flat picture of 30 by 20, whose regions are drawn in layout.tests.
pub fn gray_picture(level: u8) -> List<u8> { List.filled(3 * 30 * 20, level) }

pub fn has_lane(lanes: Lanes, lane: Int) -> Bool { ((lanes >> lane) & 1) == 1 }

// Returns a block that's all one color.
pub fn flat_planes(color: Color) -> Planes {
  Planes.new(List.filled_by(block_bytes, at => [color.red, color.green, color.blue][at % 3]))
}

// Returns pixels that crowd around the levels, where a test that's off by one would show. Some rows
// are one flat color, so that a fault can be missing from a whole row.
pub fn any_pixels(width: Int, height: Int, levels: Levels) -> List<u8> {
  var rng = random.new(Sim.below(1_000_000)), rgb = List<u8>()
  centers = [
    levels.eye_glare,
    levels.face_glare,
    levels.washed_out,
    levels.blacked_out,
    levels.shadow,
  ]
  offsets = [-1, 0, 0, 1, Int(levels.color_cast), levels.color_cast + Int(1)]
  for _ in 0..height {
    is_flat = rng.below(4) == 0
    for x in 0..width {
      center = centers[rng.below(centers.size)]
      for _ in 0..3 {
        near = u8.wrap(center + offsets[rng.below(offsets.size)])
        rgb.push(if is_flat and x > 0 { rgb[rgb.size - 3] } else { near })
      }
    }
  }

  rgb
}

// Returns an empty picture for a shot. Its pixels are the shot's, or near them, or brighter, or any
// color at all.
pub fn any_empty_pixels(shot: [u8]) -> List<u8> {
  var rng = random.new(Sim.below(1_000_000)), rgb = List<u8>()
  for color in shot.chunks(3) {
    kind = rng.below(4)
    for channel in color {
      rgb.push(match kind {
        0 => channel
        1 => u8.wrap(channel + rng.below(17) - 8)
        2 => u8(min(Int(channel) * 5 / 4, 255))
        else => u8(rng.below(256))
      })
    }
  }

  rgb
}

pub fn booth_of(photo: Photo, comparison: Comparison) -> EmptyBooth {
  Comparison { shadow_percent, unfilled_level, .. } = comparison
  EmptyBooth { photo, shadow_percent, unfilled_level }
}

pub fn block_judge_of(criteria: Criteria, behind: Planes) -> BlockJudge {
  BlockJudge {
    levels: criteria.levels,
    behind: criteria.comparison.map(comparison => Behind { planes: behind, comparison }),
  }
}
