// Booths with every kind of backdrop, in small pictures.

import retake { EmptyBooth, Limits, Photo, Report }
import ../core/samples { between, centered_guide }
import ./shots { Rgb, noisy }

const width = 60
const height = 90
const guide = centered_guide(width, height)

// Returns a backdrop color that's still one, and isn't clipped, if any channel moves by `room`.
fn any_backdrop(room: Int) -> Rgb {
  blue = between(128 + room, 255 - room)
  reddest = min(blue + 12, 255) - room
  red = if between(0, 1) == 0 { reddest } else { between(room, reddest) }
  [u8(red), u8(between(room, 255 - room)), u8(blue)]
}

fn flat(color: Rgb) -> List<u8> { List.filled_by(3 * width * height, at => color[at % 3]) }

fn with_noise(take rgb: List<u8>, most: Int) -> List<u8> { noisy(rgb, most, between(0, 999_999)) }

fn booth(rgb: [u8]) -> EmptyBooth { EmptyBooth { photo: Photo.new(width, height, rgb) } }

fn against(empty: EmptyBooth, rgb: [u8]) -> Report {
  retake.advise_against(Photo.new(width, height, rgb), empty, guide, Limits {})
}

test "a noisy picture of a good backdrop is accepted, and shows up an empty seat" (_run: u8) {
  wall = flat(any_backdrop(room: 3))
  empty = with_noise(wall, 3)
  expect against(booth(empty), with_noise(wall, 3)).failed.has(:unfilled)
}
