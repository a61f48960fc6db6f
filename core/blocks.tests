import ./samples { has_lane }

test "the blocks hold the picture's bytes, and then zeros" {
  pixels = each(1, 63, 64, 65, 128, 191)
  rgb = List.filled_by(3 * pixels, at => u8(1 + at % 251))
  blocks = Blocks.new(rgb)
  var joined = List<u8>()
  for index in 0..pixels.ceil_div(64) { joined.extend(blocks.get(index)) }
  expect joined == rgb + List.filled(3 * (pixels.round_up(64) - pixels), u8(0))
}

test "each of a span's pixels is visited once, and no others" (start: u8, more: u8) {
  var visited = List<Int>()
  each_block(Span { start, end: Int(start) + more + 1 }, (index, lanes) => {
    expect lanes != 0
    for lane in 0..64 {
      if has_lane(lanes, lane) { visited.push(64 * index + lane) }
    }
  })

  expect visited == List.filled_by(Int(more) + 1, i => start + i)
}

test "only the given lanes are painted" (lanes: Lanes) {
  before = List.filled_by(192, at => u8(at))
  var block = copy before
  paint(edit block, lanes, Color { red: 200, green: 210, blue: 220 })
  mark: List<u8> = [200, 210, 220]
  for lane in 0..64 {
    expect block.chunk(lane, 3)
      == if has_lane(lanes, lane) { mark[..] } else { before.chunk(lane, 3) }
  }
}
