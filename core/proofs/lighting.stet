// What the wall's pixels imply about the light that's measured from them.

import ../rules { Walls, color_at }

pub proof fn same_walls_show_the_same_light(a: Walls, b: Walls) {
  require a.regions == b.regions, a.empty == b.empty, a.shadow_percent == b.shadow_percent
  require every pixel, region in a.regions {
    region != :wall or color_at(a.rgb, pixel) == color_at(b.rgb, pixel)
  }

  claim a.light() == b.light()

  prove every pixels in 0..a.regions.size + 1 { a.total(a.rgb, pixels) == b.total(b.rgb, pixels) }
  prove every pixels in 0..a.regions.size + 1 {
    a.total(a.empty, pixels) == b.total(b.empty, pixels)
  }
}

pub proof fn light_is_above_shadow(walls: Walls) {
  require 0 <= walls.shadow_percent <= 100
  claim walls.light() >= walls.shadow_percent * 10_000

  prove every pixels in 0..walls.regions.size + 1 {
    walls.total(walls.rgb, pixels) * 100 >= walls.total(walls.empty, pixels) * walls.shadow_percent
  }
}
