// Cuts a picture into bands of whole blocks, for threads to share.

import ./blocks { block_pixels }
import ./layout { Layout, Region, Span }
import ./photo { Photo, Side }

// A large preview goes in new pages of 2 MB, and two threads that reach one together both clear it.
// So more bands than this are slower.
const max_bands = 12

// Less than this isn't worth waking a thread for.
const default_min_blocks = 1024

pub type Bands {
  width: Side,
  pixels: Size,
  pub readonly blocks_each: Size where it > 0,  // The last band may have fewer.
}

pub fn Bands.new(photo: Photo, min_blocks: Size = default_min_blocks) -> Bands {
  pixels = photo.width * photo.height
  blocks_each = max(pixels.ceil_div(block_pixels * max_bands), min_blocks)
  Bands { width: photo.width, pixels, blocks_each }
}

pub fn Bands.count(self) -> Size { @pixels.ceil_div(@blocks_each * block_pixels) }

pub fn Bands.get(self, index: Size) -> Band {
  size = @blocks_each * block_pixels
  Band {
    width: @width,
    pixels: Span { start: index * size, end: min((index + 1) * size, @pixels) },
  }
}

// A band may begin and end in the middle of a row.
pub type Band { width: Side, pixels: Span }

pub fn Band.first_row(self) -> Int { @pixels.start / @width }

pub fn Band.last_row(self) -> Int { (@pixels.end - 1) / @width }

// Returns the band's part of row `y`, with its pixels numbered from the band's start.
pub inline fn Band.row(self, y: Int) -> Span { @part_of(y, Span { start: 0, end: @width }) }

// Calls `visit` for each run that has pixels in the band's part of row `y`, from left to right.
pub inline fn Band.each_run(self, layout: Layout, y: Int, visit: fn(Span, Region)) {
  for run in layout.runs(y) {
    if run.columns.size() == 0 { continue }
    pixels = @part_of(y, run.columns)
    if pixels.size() == 0 { continue }

    // The literals give each region its own machine code, which has only that region's tests.
    match run.region {
      :eyes => visit(pixels, :eyes)
      :face => visit(pixels, :face)
      :wall => visit(pixels, :wall)
    }
  }
}

inline fn Band.part_of(self, y: Int, columns: Span) -> Span {
  columns.shifted(y * @width).within(@pixels).shifted(-@pixels.start)
}
