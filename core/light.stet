// Measures how much brighter or dimmer a shot is than the empty picture, by comparing their walls.
// This has to come before the scan, which judges the face by it.

import parallel
import cpu/simd512
import ./backdrop { is_backdrop }
import ./bands { Band, Bands }
import ./blocks { BlockIndex, Blocks, Lanes, Planes, block_pixels, each_block }
import ./faults { Percent, brightest_of, is_shaded }
import ./layout { Layout, Span, end_before, is_next_run }
import ./photo { Photo, max_pixels }
import ./rules { Walls }

part proofs/brightness_sums

// How bright a shot is, in millionths of the empty picture's brightness. A backdrop color is over
// half as bright as white, so the light can't double.
pub type Light = Int where 0 <= it < 2 * same_light

pub const same_light = 1_000_000

// The total of the measured pixels' brightest channels, in each picture.
data Brightness { shot: Size = 0, empty: Size = 0 }

inline fn Brightness.add(edit self, more: Brightness) {
  proved require @shot + more.shot <= 255 * max_pixels, @empty + more.empty <= 255 * max_pixels

  @shot += more.shot
  @empty += more.empty
}

// `empty` is the empty picture's bytes.
pub fn measure(
  photo: Photo,
  empty: [u8],
  bands: Bands,
  layout: Layout,
  shadow_percent: Percent,
) -> Light {
  spec walls = Walls { regions: layout.all_regions(), rgb: photo.rgb, empty, shadow_percent }
  proved require empty.size == photo.rgb.size
  proved require bands.are_for(photo), layout.width == photo.width, layout.height == photo.height
  claim result == walls.light()

  var parts = List.filled(bands.count(), Brightness {})
  parallel.each_index(parts.size, k => {
    invariant every j in 0..k { parts[j].is_of(walls, bands.start(j), bands.start(j + 1)) }

    parts[k] =
      measure_band(Blocks.new(photo.rgb), Blocks.new(empty), bands.get(k), layout, shadow_percent)
  })

  var total = Brightness {}
  for k, more in parts {
    invariant total.is_of(walls, 0, bands.start(k))

    total.add(more)
  }

  proof walls.has_under_twice_the_light(walls.regions.size)
  if total.empty == 0 { same_light } else { total.shot * same_light / total.empty }
}

// `source` and `empty` are whole pictures.
simd fn measure_band(
  source: Blocks,
  empty: Blocks,
  band: Band,
  layout: Layout,
  shadow_percent: Percent,
) -> Brightness {
  spec walls = walls_of(source, empty, layout, shadow_percent)
  spec first = band.pixels.start
  proved require band.is_in(layout), are_whole(walls)
  claim result.is_of(walls, first, band.pixels.end)

  simd512.enable()
  var total = Brightness {}
  for y in band.first_row()..=band.last_row() {
    invariant total.is_of(walls, first, first + band.row_start(y))

    runs = band.runs(layout, y)
    for k, run in runs {
      spec start = end_before(k, band.row_start(y), runs)

      invariant total.is_of(walls, first, first + start)

      prove is_next_run(start, run, band.regions(layout))
      pixels = run.pixels.shifted(band.pixels.start)
      prove every i in first + start..pixels.end {
        walls.regions[i] == band.regions(layout)[i - first]
      }

      proof skip(walls, first + start, if run.region == :wall { pixels.start } else { pixels.end })
      if run.region == :wall and pixels.size() > 0 {
        total.add(measure_run(source, empty, pixels, layout, shadow_percent))
      }
    }
  }

  total
}

inline fn measure_run(
  source: Blocks,
  empty: Blocks,
  pixels: Span,
  layout: Layout,
  shadow_percent: Percent,
) -> Brightness {
  spec walls = walls_of(source, empty, layout, shadow_percent)
  require 0 <= pixels.start < pixels.end <= max_pixels
  proved require are_whole(walls), pixels.end <= walls.regions.size
  proved require every i in pixels.start..pixels.end { walls.regions[i] == :wall }
  claim result.is_of(walls, pixels.start, pixels.end)

  var total = Brightness {}
  each_block(pixels, (index, lanes) => {
    invariant total.is_of(walls, pixels.start, max(pixels.start, index * block_pixels))

    // This pass skips the middle of each row, so what it needs next is just below.
    row_bytes = u32(3 * layout.width)
    (planes, behind) = (source.read(index, row_bytes), empty.read(index, row_bytes))
    (in_shot, in_empty) = measured(planes, behind, lanes, shadow_percent)
    proof {
      add_block(walls, walls.rgb, pixels, index, in_shot)
      add_block(walls, walls.empty, pixels, index, in_empty)
    }

    total.add(Brightness { shot: total_of(in_shot), empty: total_of(in_empty) })
  })

  total
}

// A byte for each of a block's pixels.
type Row = [u8; block_pixels]

// Returns each lane's brightest channel in the two pictures, or 0 if it isn't measured. A shadow or
// a dark hand says nothing about the lamps, and nor does what isn't backdrop in the empty picture.
inline fn measured(
  planes: Planes,
  behind: Planes,
  lanes: Lanes,
  shadow_percent: Percent,
) -> (Row, Row) {
  var in_shot = [u8(0); block_pixels], in_empty = [u8(0); block_pixels]
  for k in 0..block_pixels {
    is_measured = ((lanes >> k) & 1) != 0
      and is_backdrop(behind.color(k))
      and not is_shaded(planes.color(k), behind.color(k), shadow_percent)
    in_shot[k] = if is_measured { brightest_of(planes.color(k)) } else { 0 }
    in_empty[k] = if is_measured { brightest_of(behind.color(k)) } else { 0 }
  }

  (in_shot, in_empty)
}

inline fn total_of(row: Row) -> Size {
  claim result == row[..].sum()

  var total = 0
  for k in 0..block_pixels { total += row[k] }
  total
}
