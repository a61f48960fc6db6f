// Times a busy booth's day of 1,000 shots, which are advised one after another. The answers go to
// standard output, so that two builds can be compared, and the times go to standard error. With
// the argument `against`, each shot is compared with a picture of the empty booth.

import random { Rng }
import retake { EmptyBooth, Fault, Guide, Limits, Photo, Point }
import ../demo/booth { Mishap, Shot }
import ../test/either { advise_either }

table Format | width: Int | height: Int | shots: Int {
  small      | 1200       | 1800        | 700
  medium     | 3000       | 4000        | 200
  large      | 4000       | 6000        | 100
}

// Drawing is slow, so a scene is drawn this many times smaller than its picture.
const zoom = 10

// The camera's noise moves each channel up or down by at most this much.
const max_noise = 4

const pixels_per_stray = 20_000

fn any_mishaps(edit rng: Rng) -> List<Mishap> {
  match rng.below(100) {
    0..=49 => []
    50..=57 => [:glasses_glare]
    58..=65 => [:shiny_forehead]
    66..=73 => [:close_to_wall]
    74..=79 => [:glasses_glare, :close_to_wall]
    80..=84 => [:glasses_glare, :shiny_forehead]
    85..=89 => [:shiny_forehead, :close_to_wall]
    90..=92 => [:close_to_lamp]
    93..=94 => [:hair_over_face]
    else => [:yellow_lamp]
  }
}

fn any_scene(format: Format, edit rng: Rng) -> Shot {
  (width, height) = (format.width / zoom, format.height / zoom)
  mishaps = any_mishaps(edit rng)

  // The lamp only washes out the lighter half of the tones.
  tone = rng.below(if mishaps.has(:close_to_lamp) { 5 } else { 10 })
  shift = Point { x: rng.below(width / 15) - width / 30, y: rng.below(height / 15) - height / 30 }
  Shot { width, height, skin: booth.skin_tones[tone], mishaps, shift }
}

fn zoomed(point: Point) -> Point { Point { x: point.x * zoom, y: point.y * zoom } }

fn zoomed_guide(guide: Guide) -> Guide {
  Guide {
    head_center: zoomed(guide.head_center),
    head_radius_x: guide.head_radius_x * zoom,
    head_radius_y: guide.head_radius_y * zoom,
    eyes: [zoomed(guide.eyes[0]), zoomed(guide.eyes[1])],
  }
}

// Fills `frame` with the scene at full size, with noise in every pixel and a few stray ones.
fn capture(scene: Shot, noise: [u8], edit rng: Rng, edit frame: [u8]) {
  row_size = 3 * zoom * scene.width
  for i, drawn in scene.rgb().chunks(3 * scene.width).list() {
    clean = List.filled_by(row_size, at => drawn[at / (3 * zoom) * 3 + at % 3])
    for y in zoom * i..zoom * (i + 1) {
      start = rng.below(noise.size - row_size)
      add_noise(clean, noise[start..start + row_size], edit frame.chunk(y, row_size))
    }
  }

  strays: [[u8; 3]; 3] = [[0, 0, 0], [255, 255, 255], [255, 40, 40]]
  pixels = frame.size / 3
  for _ in 0..pixels / pixels_per_stray {
    stray = strays[rng.below(strays.size)]
    frame.chunk(rng.below(pixels), 3).copy_from(stray)
  }
}

// A camera's channel clips at both ends of its range.
simd fn add_noise(clean: [u8], noise: [u8], edit row: [u8]) {
  require clean.size == row.size, noise.size == row.size

  for at in 0..row.size {
    row[at] = u8((i16(clean[at]) + i16(noise[at]) - max_noise).clamp(0, 255))
  }
}

// This has its own random numbers, so that the day's shots are the same with it and without.
fn empty_picture(format: Format, noise: [u8]) -> List<u8> {
  var rng = random.new(format.width)
  var rgb = List.filled(3 * format.width * format.height, u8(0))
  capture(any_scene(format, edit rng).emptied(), noise, edit rng, edit rgb)
  rgb
}

// Returns the report as a line of text, with a sample of the preview's bytes added up.
fn summary(photo: Photo, empty: EmptyBooth?, guide: Guide) -> Text {
  report = advise_either(photo, empty, guide, Limits {})
  var sum = 0
  for i in 0..61 { sum += report.preview[report.preview.size * i / 61] }
  "{report.verdict} {report.failed} {Fault.all.map(fault => report.counts.get(fault).faulty)} {sum}"
}

fn main() {
  var rng = random.new(2027)
  noise = List.filled_by(1 << 20, _ => u8(rng.below(2 * max_noise + 1)))
  var day = Format.all.flat_map(format => List.filled(format.shots, format))
  rng.shuffle(edit day)

  is_against_empty = Env.args().any(arg => arg == "against")
  empty_pictures = Format.all.map(format => empty_picture(format, noise))

  // The camera writes every shot into the same memory.
  var camera = List.filled(3 * Format.large.width * Format.large.height, u8(0))
  var times = [0s; 3]
  for format in day {
    scene = any_scene(format, edit rng)
    size = 3 * format.width * format.height
    capture(scene, noise, edit rng, edit camera[..size])

    empty_photo = Photo.new(format.width, format.height, empty_pictures[Int(format)])
    empty = if is_against_empty { EmptyBooth { photo: empty_photo } } else { none }

    // The time includes freeing the preview.
    start = Clock.monotonic()
    line = summary(
      Photo.new(format.width, format.height, camera[..size]),
      empty,
      zoomed_guide(scene.guide()),
    )
    times[Int(format)] += Clock.monotonic() - start
    Console.print(line)
  }

  for i, format in Format.all {
    Log.line("{format.width} x {format.height}: {times[i] / format.shots} a shot")
  }

  Log.line("the whole day: {times[0] + times[1] + times[2]}")
}
