// Cuts a picture into bands of whole blocks, for threads to share.

import ./blocks { BlockIndex, block_pixels }
import ./layout { Layout, Region, Run, Span, are_runs_from, end_before, is_next_run, runs_per_row }
import ./photo { Photo, PixelCount, Side, max_pixels, max_side }

// A large preview goes in new pages of 2 MB, and two threads that reach one together both clear it.
// So more bands than this are slower.
const max_bands = 12

// Less than this isn't worth waking a thread for.
const default_min_blocks = 1024

pub type Bands {
  pub readonly width: Side,
  pub readonly pixels: PixelCount,
  pub readonly blocks_each: BlockIndex where it > 0,  // The last band may have fewer.
}

pub fn Bands.new(photo: Photo, min_blocks: BlockIndex = default_min_blocks) -> Bands {
  claim result.are_for(photo)

  pixels = photo.width * photo.height
  blocks_each = max(pixels.ceil_div(block_pixels * max_bands), min_blocks)
  Bands { width: photo.width, pixels, blocks_each }
}

pub fn Bands.count(self) -> Size {
  claim @start(result) == @pixels

  @pixels.ceil_div(@blocks_each * block_pixels)
}

pub fn Bands.get(self, index: Size) -> Band {
  require index < @count()
  claim result.width == @width
  claim result.pixels.start == @start(index) == index * @blocks_each * block_pixels
  claim result.pixels.end == @start(index + 1)

  size = @blocks_each * block_pixels
  Band {
    width: @width,
    pixels: Span { start: index * size, end: min((index + 1) * size, @pixels) },
  }
}

// A band may begin and end in the middle of a row.
pub type Band { pub readonly width: Side, pub readonly pixels: Span }
  where 0 <= pixels.start < pixels.end <= max_pixels

pub fn Band.first_row(self) -> Int {
  claim 0 <= result and @row_start(result) == 0

  @pixels.start / @width
}

pub fn Band.last_row(self) -> Int {
  claim @first_row() <= result
    and result * @width < @pixels.end
    and @row_start(result + 1) == @size()

  (@pixels.end - 1) / @width
}

// Returns the band's part of row `y`, with its pixels numbered from the band's start.
pub inline fn Band.row(self, y: Int) -> Span {
  require 0 <= y < max_side
  claim result.start == @row_start(y) and result.end == @row_start(y + 1)

  @part_of(y, Span { start: 0, end: @width })
}

// Returns the band's part of each run of row `y`, from left to right. Any may be empty.
pub fn Band.runs(self, layout: Layout, y: Int) -> [Run; runs_per_row] {
  require 0 <= y < layout.height
  claim result.all(run => run.pixels.end <= @pixels.end - @pixels.start)
  claim if @is_in(layout) { are_runs_from(@row_start(y), result, @regions(layout)) }
  claim if @is_in(layout) { result[runs_per_row - 1].pixels.end == @row_start(y + 1) }

  whole = layout.runs(y)
  var parts = whole
  for k in 0..runs_per_row {
    // Each of the earlier runs has been clipped to the band.
    invariant every j in 0..k { @is_part_of(y, whole[j], parts[j]) }

    parts[k] = Run { ..whole[k], pixels: @part_of(y, whole[k].pixels) }
  }

  proof if @is_in(layout) {
    prove every k in 0..runs_per_row {
      is_next_run(end_before(k, @row_start(y), parts), parts[k], @regions(layout))
    } by {
      @part_is_next_run(layout, y, end_before(k, 0, whole), whole[k], parts[k])
    }
  }

  parts
}

inline fn Band.part_of(self, y: Int, columns: Span) -> Span {
  columns.shifted(y * @width).within(@pixels).shifted(-@pixels.start)
}

// The rest of this file is for the claims.

pub spec fn Bands.are_for(self, photo: Photo) -> Bool {
  @width == photo.width and @pixels == photo.width * photo.height
}

// How many of the picture's pixels come before a band.
pub spec fn Bands.start(self, index: Int) -> Int {
  min(index * @blocks_each * block_pixels, @pixels)
}

pub spec fn Band.size(self) -> Int { @pixels.end - @pixels.start }

// How many of the band's pixels come before row `y`.
pub spec fn Band.row_start(self, y: Int) -> Int { @offset(0, y) }

pub spec fn Band.is_in(self, layout: Layout) -> Bool {
  @width == layout.width and @pixels.end <= layout.width * layout.height
}

// The region of each of the band's pixels.
pub spec fn Band.regions(self, layout: Layout) -> [Region?] {
  opaque

  require @is_in(layout)
  claim result.size == @size()
  claim every i in 0..result.size { result[i] == layout.all_regions()[@pixels.start + i] }

  layout.all_regions()[@pixels.start..@pixels.end]
}

// How many of the band's pixels come before column `x` of row `y`.
spec fn Band.offset(self, x: Int, y: Int) -> Int {
  min(max(y * @width + x, @pixels.start), @pixels.end) - @pixels.start
}

spec fn Band.is_part_of(self, y: Int, run: Run, part: Run) -> Bool {
  part.region == run.region
    and part.pixels.start == @offset(run.pixels.start, y)
    and part.pixels.end == @offset(run.pixels.end, y)
}

proof fn Band.part_is_next_run(self, layout: Layout, y: Int, start: Int, run: Run, part: Run) {
  require @is_in(layout), y >= 0, is_next_run(start, run, layout.row_regions(y))
  require @is_part_of(y, run, part)
  claim is_next_run(@offset(start, y), part, @regions(layout))

  prove every i in @offset(0, y)..@offset(@width, y) {
    @regions(layout)[i] == layout.row_regions(y)[@pixels.start + i - y * @width]
  }
}
