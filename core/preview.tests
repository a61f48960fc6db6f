import ./bands { Bands }
import ./empty_booth { EmptyBooth }
import ./faults { Levels }
import ./judge { Comparison }
import ./layout { Guide, HairMargin }
import ./photo { Photo }
import ./scan { scan_photo }
import ../test/plain
import ./samples {
  any_bands, any_empty_pixels, any_guide, any_pixels, between, booth_of, centered_guide,
  gray_picture,
}

fn preview_of(
  photo: Photo,
  bands: Bands,
  guide: Guide,
  margin: HairMargin,
  levels: Levels,
  marked: [Fault],
  empty: EmptyBooth? = none,
) -> List<u8> {
  layout = Layout.new(photo.width, photo.height, guide, margin)
  inspection = Inspection.new(photo, empty, layout, bands, levels)
  marked_copy(inspection, scan_photo(inspection), marked)
}

test "the preview is the plain version's" (margin: HairMargin, levels: Levels) {
  (width, height) = (between(3, 100), between(3, 24))
  rgb = any_pixels(width, height, levels)
  photo = Photo.new(width, height, rgb)
  guide = any_guide(width, height)
  marked = Fault.all.filter(_ => between(0, 1) == 1)
  preview = preview_of(photo, any_bands(photo), guide, margin, levels, marked)
  expect preview == plain.preview(photo, guide, margin, levels, marked)
}

test "so is the preview against an empty picture" (
  margin: HairMargin,
  levels: Levels,
  comparison: Comparison,
) {
  (width, height) = (between(3, 100), between(3, 24))
  rgb = any_pixels(width, height, levels)
  photo = Photo.new(width, height, rgb)
  empty_rgb = any_empty_pixels(rgb)
  empty = booth_of(Photo.new(width, height, empty_rgb), comparison)
  guide = any_guide(width, height)
  marked = Fault.all.filter(_ => between(0, 1) == 1)
  expect preview_of(photo, any_bands(photo), guide, margin, levels, marked, empty)
    == plain.preview(photo, guide, margin, levels, marked, empty)
}

test "only the faults that were asked for are marked" {
  black = gray_picture(0)
  photo = Photo.new(30, 20, black)
  rgb = preview_of(photo, Bands.new(photo), centered_guide(30, 20), 25, Levels {}, [:shadow])
  preview = Photo.new(30, 20, rgb)
  expect plain.color_at(preview, 0, 0) == mark_color(:shadow)
  expect plain.color_at(preview, 15, 12) == Color { red: 0, green: 0, blue: 0 }
}
