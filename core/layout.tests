import ../test/plain
import ./samples { any_guide, between, centered_guide }

fn Layout.regions(self, y: Int) -> List<Region?> {
  var row = List<Region?>.filled(@width, none)
  for run in @runs(y) {
    for x in run.pixels.start..run.pixels.end {
      expect row[x] is none
      row[x] = run.region
    }
  }

  row
}

fn plain_regions(width: Size, y: Int, guide: Guide, margin: Int) -> List<Region?> {
  List.filled_by(width, x => plain.region_at(x, y, guide, margin))
}

table symbol(region: Region?) -> Str {
  some(:eyes) => "O"
  some(:face) => "+"
  some(:wall) => "#"
  none        => "."
}

test "the regions of a passport photo" {
  layout = Layout.new(30, 20, centered_guide(30, 20), 25)
  drawing = List.filled_by(20, y => layout.regions(y).map(symbol).join("")).join("\n")
  expect drawing == """
    ##############################
    ###############.##############
    ###########.........##########
    ##########...........#########
    ########...............#######
    ########...............#######
    #######....+++++++++....######
    #######...++O+++++O++...######
    #######...OOOOO+OOOOO...######
    ######...OOOOOOOOOOOOO...#####
    ######....OOOOO+OOOOO....#####
    ######....++O+++++O++....#####
    ######.....+++++++++.....#####
    ######......+++++++......#####
    ######.........+.........#####
    ..............................
    ..............................
    ..............................
    ..............................
    ..............................
    """
}

test "each pixel is in the plain version's region" (margin: HairMargin) {
  (width, height) = (between(3, 60), between(3, 60))
  guide = any_guide(width, height)
  layout = Layout.new(width, height, guide, margin)
  for y in 0..height {
    expect layout.regions(y) == plain_regions(width, y, guide, margin)
  }
}

test "the largest head, with the widest margin and the eyes furthest apart" {
  guide = Guide {
    head_center: Point { x: 32_767, y: 32_767 },
    head_radius_x: 32_767,
    head_radius_y: 32_767,
    eyes: [Point { x: 6_553, y: 32_767 }, Point { x: 58_981, y: 32_767 }],
  }

  y = each(0, 20_000, 32_767, 65_534)
  expect Layout.new(65_535, 65_535, guide, 50).regions(y) == plain_regions(65_535, y, guide, 50)
}

test "a head that's empty or crosses an edge is refused" {
  good = centered_guide(40, 60)
  guide = each(
    Guide { ..good, head_radius_x: 0 },
    Guide { ..good, head_radius_y: -5 },
    Guide { ..good, head_radius_x: Int.max_value() },
    Guide { ..good, head_center: Point { x: 9, y: 27 } },
    Guide { ..good, head_center: Point { x: 30, y: 27 } },
    Guide { ..good, head_center: Point { x: 20, y: 19 } },
    Guide { ..good, head_center: Point { x: 20, y: 40 } },
    Guide { ..good, head_center: Point { x: Int.max_value(), y: Int.min_value() } },
  )

  expect Layout.new(40, 60, guide, 25) fails :head_outside_photo
}

test "eyes that no face has are refused" {
  good = centered_guide(40, 60)
  stray = each(
    Point { x: 29, y: 27 },
    Point { x: 20, y: 10 },
    Point { x: Int.min_value(), y: 27 },
    Point { x: 20, y: Int.min_value() },
  )

  eye = good.eyes[0]
  expect Layout.new(40, 60, Guide { ..good, eyes: [eye, stray] }, 25) fails :eye_outside_face
  expect Layout.new(40, 60, Guide { ..good, eyes: [stray, eye] }, 25) fails :eye_outside_face
  expect Layout.new(40, 60, Guide { ..good, eyes: [eye, eye] }, 25) fails :eyes_in_one_column
}

test "any guide is refused or stays inside the picture" (guide: Guide, margin: HairMargin) {
  layout = Layout.new(40, 60, guide, margin) catch _ { return }
  for y in 0..60 {
    expect layout.regions(y) == plain_regions(40, y, guide, margin)
  }
}

test "a third of the head's radius isn't rounded" {
  eyes = [Point { x: 18, y: 27 }, Point { x: 21, y: 27 }]
  guide = Guide { ..centered_guide(40, 60), eyes }
  expect Layout.new(40, 60, Guide { ..guide, head_radius_x: 9 }, 25).width == 40
  expect Layout.new(40, 60, Guide { ..guide, head_radius_x: 10 }, 25) fails :eyes_in_one_column
}
