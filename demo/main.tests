import system { FakeDisk, FakeStdout }

with Fs, Disk, FileInfo, FileControl = FakeDisk.new()

test "the demo prints the instruction, and saves the preview" {
  var stdout = FakeStdout.new()
  shot = Shot { width: 80, height: 120, skin: booth.skin_tones[4], mishaps: [:wall_lamp_out] }
  with Console = edit stdout { show("dim", shot, "previews") }
  expect stdout.out.utf8_lossy().lines()[..2] == [
    "dim: Đèn cần được chỉnh lại. Vui lòng gọi nhân viên.",
    "  The lamps need adjusting. Please call a member of staff.",
  ]

  saved = io.read("previews/dim.ppm")
  expect saved.starts_with("P6\n80 120\n255\n") and saved.size == 14 + 3 * 80 * 120
}
