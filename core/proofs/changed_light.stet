// What the wall's pixels imply about the light that's measured from them.

import ../faults { Color }
import ../rules { Criteria, Walls, color_at }

pub proof fn same_walls_show_the_same_light(a: Walls, b: Walls) {
  require a.regions == b.regions, a.empty == b.empty, a.shadow_percent == b.shadow_percent
  require every pixel, region in a.regions {
    region != :wall or color_at(a.rgb, pixel) == color_at(b.rgb, pixel)
  }

  claim a.light() == b.light()

  prove every pixels in 0..a.regions.size + 1 {
    a.total(a.empty, pixels) == b.total(b.empty, pixels)
  }
}

pub proof fn light_is_above_shadow(walls: Walls) {
  require 0 <= walls.shadow_percent <= 100
  claim walls.light() >= walls.shadow_percent * 10_000

  prove every pixels in 0..walls.regions.size + 1 {
    walls.total(walls.rgb, pixels) * 100 >= walls.total(walls.empty, pixels) * walls.shadow_percent
  }
}

// Each channel is the one behind it times `light`, in millionths, and rounded to the nearest.
pub spec fn is_relit(color: Color, behind: Color, light: Int) -> Bool {
  is_rounded(color.red, behind.red * light)
    and is_rounded(color.green, behind.green * light)
    and is_rounded(color.blue, behind.blue * light)
}

spec fn is_rounded(level: Int, millionths: Int) -> Bool {
  -500_000 <= level * 1_000_000 - millionths <= 500_000
}

// Rounding moves a backdrop's brightest channel by at most one part in 256, and so the light too.
spec fn is_close(found: Int, light: Int) -> Bool { light - 3907 <= found <= light + 3906 }

pub proof fn even_light_is_found(walls: Walls, light: Int) {
  require light >= 0, any pixel in 0..walls.regions.size { walls.is_measured(pixel) }
  require every pixel in 0..walls.regions.size {
    is_relit(color_at(walls.rgb, pixel), color_at(walls.empty, pixel), light)
  }

  claim is_close(walls.light(), light)

  prove every pixels in 0..walls.regions.size + 1 {
    every pixel in 0..pixels {
      not walls.is_measured(pixel) or walls.total(walls.empty, pixels) > 0
    }
  }

  prove every pixel in 0..walls.regions.size {
    is_rounded(walls.part(walls.rgb, pixel), walls.part(walls.empty, pixel) * light)
  }

  prove every pixels in 0..walls.regions.size + 1 {
    (shot, empty) = (walls.total(walls.rgb, pixels), walls.total(walls.empty, pixels))
    -empty * 1_000_000 <= (shot * 1_000_000 - empty * light) * 256 <= empty * 1_000_000
  }
}

// A backdrop color's blue is still 102 in 80% of the light.
pub proof fn relit_backdrop_is_unfilled(
  color: Color,
  behind: Color,
  light: Int,
  criteria: Criteria,
) {
  spec is_light_enough =
    color.blue >= 102 or (criteria.comparison is some(comparison) and comparison.light >= 800_000)

  require is_relit(color, behind, light)
  require criteria.comparison is some(comparison)
    and comparison.unfilled_level >= 1
    and is_close(comparison.light, light)

  claim if rules.is_backdrop(behind) and behind.red < behind.blue + 12 and is_light_enough {
    rules.shows(color, behind, :unfilled, criteria)
  }
}
