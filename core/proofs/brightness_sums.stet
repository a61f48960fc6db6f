// How the walls' brightness can be put together from blocks, runs and bands.

part of light

spec fn walls_of(source: Blocks, empty: Blocks, layout: Layout, shadow_percent: Int) -> Walls {
  Walls { regions: layout.all_regions(), rgb: source.rgb, empty: empty.rgb, shadow_percent }
}

// Both pictures have a pixel for each of the layout's.
spec fn are_whole(walls: Walls) -> Bool {
  walls.rgb.size == 3 * walls.regions.size and walls.empty.size == walls.rgb.size
}

// Whether these are exactly the totals of the pixels in `start..end`.
spec fn Brightness.is_of(self, walls: Walls, start: Int, end: Int) -> Bool {
  @shot == walls.total(walls.rgb, end) - walls.total(walls.rgb, start)
    and @empty == walls.total(walls.empty, end) - walls.total(walls.empty, start)
}

// Pixels that aren't wall add nothing.
proof fn skip(walls: Walls, start: Int, end: Int) {
  require 0 <= start <= end <= walls.regions.size
  require every i in start..end { walls.regions[i] != :wall }
  claim Brightness {}.is_of(walls, start, end)
}

proof fn add_block(walls: Walls, picture: [u8], pixels: Span, block: Int, row: Row) {
  spec first = 64 * block
  spec before = walls.total(picture, max(pixels.start, first))

  require 0 <= pixels.start < first + 64, first < pixels.end
  require every k in 0..64 {
    row[k]
      == if pixels.start <= first + k < pixels.end { walls.part(picture, first + k) } else { 0 }
  }

  claim walls.total(picture, min(first + 64, pixels.end)) == before + row[..].sum()

  prove every k in 0..65 {
    walls.total(picture, max(pixels.start, min(first + k, pixels.end))) == before + row[..k].sum()
  }
}
