// Takes a good shot, and one with each mishap, and prints what the booth would tell the customer.
// If it's given a folder, it saves each marked preview there as a PPM picture.

import io
import retake
import ./booth { Mishap, Shot }

fn show(name: Str, shot: Shot, folder: Path?) {
  rgb = shot.rgb()
  photo = retake.Photo.new(shot.width, shot.height, rgb)
  report = retake.advise(photo, shot.guide(), retake.Limits {})

  match report.verdict {
    :pass => Console.print("{name}: pass")
    :retake(instruction) => {
      Console.print("{name}: {instruction.vietnamese()}")
      Console.print("  {instruction.english()}")
    }
  }

  for fault in report.failed {
    tally = report.counts.get(fault)
    Console.print("  {fault.name} in {tally.faulty} of {tally.tested} pixels")
  }

  if folder is some(path) {
    io.make_folders(path)
    io.save("{path}/{name}.ppm", concat(["P6\n{shot.width} {shot.height}\n255\n", report.preview]))
  }
}

fn main() {
  folder: Path? = if Env.args().first() is some(arg) { "{arg}" } else { none }

  // This is a print of 4 by 6 cm, at 300 dots per inch.
  good = Shot { width: 472, height: 709, skin: booth.skin_tones[4] }
  show("good", good, folder)
  show("darkest_skin", Shot { ..good, skin: booth.skin_tones[9] }, folder)
  for mishap in Mishap.all {
    show(mishap.name, Shot { ..good, mishaps: [mishap] }, folder)
  }
}
