part of layout

spec fn Oval.has(self, x: Int, y: Int) -> Bool {
  rules.is_in_oval(x, y, @center, @radius_x, @radius_y)
}

pub spec fn Layout.region_at(self, x: Int, y: Int) -> Region? {
  if y >= @hairline and @face.has(x, y) {
    return if @left_eye.has(x, y) or @right_eye.has(x, y) { :eyes } else { :face }
  }

  if y >= @chin or @outline.has(x, min(y, @outline.center.y)) { return none }
  :wall
}

// Each pixel's region, from the first pixel to the last.
pub spec fn Layout.all_regions(self) -> List<Region?> {
  opaque

  claim result.size == @width * @height
  claim every i in 0..result.size { result[i] == @region_at(i % @width, i / @width) }

  range_list(0, @width * @height).map(i => @region_at(i % @width, i / @width))
}

pub spec fn Layout.row_regions(self, y: Int) -> List<Region?> {
  opaque

  claim result.size == @width
  claim every x in 0..@width { result[x] == @region_at(x, y) }

  range_list(0, @width).map(x => @region_at(x, y))
}

// Where the run before the `k`th one ends.
pub spec fn end_before(k: Int, start: Int, runs: [Run; runs_per_row]) -> Int {
  if 1 <= k <= runs_per_row { runs[k - 1].pixels.end } else { start }
}

// The run's pixels are all in its region, and those between `start` and the run are in none.
pub spec fn is_next_run(start: Int, run: Run, regions: [Region?]) -> Bool {
  0 <= start <= run.pixels.start
    and run.pixels.end <= regions.size
    and (every i in start..run.pixels.start { regions[i] is none })
    and (every i in run.pixels.start..run.pixels.end { regions[i] == run.region })
}

pub spec fn are_runs_from(start: Int, runs: [Run; runs_per_row], regions: [Region?]) -> Bool {
  every k in 0..runs_per_row { is_next_run(end_before(k, start, runs), runs[k], regions) }
}

proof fn Oval.is_within_radii(self, x: Int, y: Int) {
  claim if @has(x, y) {
    -@radius_x <= x - @center.x <= @radius_x and -@radius_y <= y - @center.y <= @radius_y
  }

  claim if y == @center.y and -@radius_x <= x - @center.x <= @radius_x { @has(x, y) }

  ovals.is_within_radii(x, y, @center, @radius_x, @radius_y)
}

// This is why the face's runs never overlap the wall's.
proof fn Layout.outline_has_face(self, x: Int, y: Int) {
  claim if @face.has(x, y) { @outline.has(x, min(y, @outline.center.y)) }

  ovals.larger_oval_has_it(
    x, y, @face.center, @face.radius_x, @face.radius_y, @outline.radius_x, @outline.radius_y,
  )
}

spec fn Oval.is_head(self, guide: Guide, percent: Int) -> Bool {
  @center == guide.head_center
    and @radius_x == rules.share(guide.head_radius_x, percent)
    and @radius_y == rules.share(guide.head_radius_y, percent)
}

spec fn Oval.is_lens(self, eye: Point, apart: Int) -> Bool {
  @center == eye and @radius_x == rules.share(apart, 40) and @radius_y == rules.share(apart, 30)
}

spec fn Layout.is_made_from(self, guide: Guide, margin: Int) -> Bool {
  (first, second) = (guide.eyes[0], guide.eyes[1])
  (left, right) = if first.x < second.x { (first, second) } else { (second, first) }
  @outline.is_head(guide, 100 + margin)
    and @face.is_head(guide, 80)
    and @left_eye.is_lens(left, right.x - left.x)
    and @right_eye.is_lens(right, right.x - left.x)
    and @hairline == (guide.head_center.y - guide.head_radius_y + min(first.y, second.y)) / 2
    and @chin == guide.head_center.y + guide.head_radius_y
}

proof fn Layout.follows_the_rules(self, guide: Guide, margin: Int, x: Int, y: Int) {
  require @is_made_from(guide, margin)
  claim @region_at(x, y) == rules.region_at(x, y, guide, margin)

  @outline.is_within_radii(x, y)
  @outline.is_within_radii(x, @outline.center.y)
}
