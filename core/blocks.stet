// Works on 64 pixels at once. A picture is cut into blocks from its first pixel to its last, with
// no regard for where its rows end, so that every block fills three cache lines.

import masks
import ./faults { Color }
import ./layout { Span }
import ./rules { byte_at, color_at }

pub const block_pixels = 64
pub const block_bytes = 3 * block_pixels

const line_bytes = 64
const block_lines = block_bytes / line_bytes
const prefetch_distance = 2048  // Anything from 1 to 8 KB does about as well.

// The largest picture has fewer than 2^32 pixels.
pub type BlockIndex = Int where 0 <= it <= 1 << 26

// A set of a block's pixels, with the first in the lowest bit.
pub type Lanes = u64

const all_lanes: Lanes = u64.max_value()

// A picture's bytes, as whole blocks.
pub type Blocks {
  pub readonly rgb: [u8],
  last: [u8; block_bytes],  // Any pixels that are left over, and then zeros.
}
  claim every k in 0..block_bytes {
    @last[k] == byte_at(@rgb, @rgb.size / block_bytes * block_bytes + k)
  }

pub fn Blocks.new(rgb: [u8]) -> Blocks {
  claim result.rgb == rgb

  rest = rgb.last_items(rgb.size % block_bytes)
  var last = [u8(0); block_bytes]
  last[..rest.size].copy_from(rest)
  Blocks { rgb, last }
}

pub inline fn Blocks.get(self, index: BlockIndex) -> [u8] {
  claim result.size == block_bytes
  claim if index * block_bytes < @rgb.size {
    every k in 0..block_bytes { result[k] == byte_at(@rgb, index * block_bytes + k) }
  }

  at = index * block_bytes
  if at <= @rgb.size - block_bytes { @rgb[at..at + block_bytes] } else { @last[..] }
}

// Copies a block to the same place in `target`. Waiting for memory takes most of the time, so it
// also asks for a later block of each.
pub inline fn Blocks.copy_to(self, index: BlockIndex, edit target: [u8]) {
  spec start = index * block_bytes
  proved require start < @rgb.size, start + block_bytes <= target.size
  claim every i in 0..target.size {
    target[i] == if start <= i < start + block_bytes { byte_at(@rgb, i) } else { (old target)[i] }
  }

  at = index * block_bytes
  prefetch_block(@rgb, at + prefetch_distance)
  prefetch_block(target, at + prefetch_distance)

  // Loading and storing in separate loops makes each line one vector.
  block = @get(index)
  var lines = [[u8(0); line_bytes]; block_lines]
  for line in 0..block_lines {
    for k in 0..line_bytes { lines[line][k] = block[line * line_bytes + k] }
  }

  edit copied = target[at..at + block_bytes]
  for line in 0..block_lines {
    for k in 0..line_bytes { copied[line * line_bytes + k] = lines[line][k] }
  }
}

// Returns a block, and asks for the one that's `ahead` bytes later.
pub inline fn Blocks.read(self, index: BlockIndex, ahead: u32 = prefetch_distance) -> Planes {
  proved require index * block_bytes < @rgb.size
  claim every k in 0..block_pixels { result.color(k) == color_at(@rgb, index * block_pixels + k) }

  prefetch_block(@rgb, index * block_bytes + ahead)
  Planes.new(@get(index))
}

// Asks for a block's worth of bytes to be brought into the cache. They may be past the end.
inline fn prefetch_block(rgb: [u8], at: Size) {
  for line in 0..block_lines { rgb.prefetch(at + line * line_bytes) }
}

// Calls `visit` for each block that has some of `pixels`, with its index and their lanes in it.
pub inline fn each_block(pixels: Span, visit: fn(Int, Lanes)) {
  require 0 <= pixels.start < pixels.end <= 1 << 32

  (first, last) = (pixels.start, pixels.end - 1)
  last_block = last / block_pixels
  for index in first / block_pixels..last_block { visit(index, lanes_from(first, index)) }

  up_to_last = all_lanes >> (block_pixels - 1 - last % block_pixels)
  visit(last_block, lanes_from(first, last_block) & up_to_last)
}

// Returns a block's lanes from the picture's pixel `first` on. That's in this block or an earlier
// one.
inline fn lanes_from(first: Size, index: Int) -> Lanes {
  claim if index >= first / block_pixels {
    every k in 0..block_pixels { has_bit(result, k) == (first <= index * block_pixels + k) }
  }

  if index == first / block_pixels { all_lanes <<% (first % block_pixels) } else { all_lanes }
}

// Returns those of `lanes` that pass a test. Every lane is tested, all at once.
pub inline fn lanes_where(lanes: Lanes, passes: fn(masks.Lane64) -> Bool) -> Lanes {
  masks.bitmask_x64(k => passes(k)) & lanes
}

pub inline fn paint(edit block: [u8], lanes: Lanes, color: Color) {
  require block.size == block_bytes
  claim every k in 0..block_pixels {
    color_at(block, k) == if has_bit(lanes, k) { color } else { color_at(old block, k) }
  }

  for k in 0..block_pixels {
    is_painted = ((lanes >> k) & 1) != 0
    (red, green, blue) = (block[3 * k], block[3 * k + 1], block[3 * k + 2])
    block[3 * k] = if is_painted { color.red } else { red }
    block[3 * k + 1] = if is_painted { color.green } else { green }
    block[3 * k + 2] = if is_painted { color.blue } else { blue }
  }
}

// A block, with a vector for each channel.
pub type Planes { red: [u8; block_pixels], green: [u8; block_pixels], blue: [u8; block_pixels] }

pub inline fn Planes.new(block: [u8]) -> Planes {
  require block.size == block_bytes
  claim every k in 0..block_pixels { result.color(k) == color_at(block, k) }

  var red = [u8(0); block_pixels], green = [u8(0); block_pixels], blue = [u8(0); block_pixels]
  for k in 0..block_pixels {
    (red[k], green[k], blue[k]) = (block[3 * k], block[3 * k + 1], block[3 * k + 2])
  }

  Planes { red, green, blue }
}

pub inline fn Planes.color(self, lane: masks.Lane64) -> Color {
  Color { red: @red[lane], green: @green[lane], blue: @blue[lane] }
}
