// Which pictures of the empty booth are accepted.

import retake { EmptyBoothError }
import ./shots {
  Patch, any_backdrop, any_seed, booth, flat, frame_of, gray, report_on, seated, small,
}

test "an empty picture of another size is refused, even if it has as many pixels" {
  (width, height) = each((1800, 1200), (1199, 1800), (1200, 1801))
  empty = booth(flat(gray(220), frame_of(width, height)))
  expect report_on(seated(gray(220)), against: empty) fails EmptyBoothError.different_size
}

test "an empty picture that's too warm, too dark or has someone in it is refused" {
  shot = seated(gray(220))
  empty = each(flat([241, 236, 228]), flat(gray(127)), shot)
  expect report_on(shot, against: booth(empty)) fails EmptyBoothError.face_not_backdrop
}

test "an empty picture may be as dark as gray 128" {
  empty = booth(flat(gray(128)))
  expect report_on(seated(gray(220)), against: empty).verdict == :pass
}

// These patches have 164,204 of the wall's pixels.
test "up to a quarter of an empty picture's wall may be some other color" {
  shot = seated(gray(220))
  var empty = flat(gray(220)).patched(Patch { left: 0, right: 1199, top: 0, bottom: 134 }, gray(0))
  empty = empty.patched(Patch { left: 0, right: 3, top: 135, bottom: 685 }, gray(0))
  expect report_on(shot, against: booth(empty)).verdict == :pass

  empty = empty.patched(Patch { left: 4, right: 4, top: 135, bottom: 135 }, gray(0))
  expect report_on(shot, against: booth(empty)) fails EmptyBoothError.wall_not_backdrop
}

test "the failures' words give that share" {
  expect "{EmptyBoothError.face_not_backdrop}".starts_with("over a quarter of the face region")
  expect "{EmptyBoothError.wall_not_backdrop}".starts_with("over a quarter of the wall")
}

test "a little camera noise on a warm gray wall doesn't stop the booth" {
  wall = flat([226, 222, 218])
  (empty, shot) = (wall.noisy(3, seed: 1), wall.noisy(3, seed: 2))
  expect report_on(shot.with_head(), against: booth(empty)).verdict == :pass
  expect report_on(shot, against: booth(empty)).failed == [:unfilled]
}

test "a noisy picture of a good backdrop is accepted, and shows up an empty seat" (_run: u8) {
  wall = flat(any_backdrop(room: 3), small)
  empty = wall.noisy(3, any_seed())
  expect report_on(wall.noisy(3, any_seed()), against: booth(empty)).failed.has(:unfilled)
}
