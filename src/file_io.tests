import system { FakeDisk }

with Fs, Disk, FileInfo, FileControl = FakeDisk.new()

test "a file isn't taken for standard error if the system won't say where that goes" {
  Fs.files["labels"] = []
  Fs.denied = [each("/dev/stderr", "labels")]
  expect not is_standard_error("labels")
}
