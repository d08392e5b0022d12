import system { Disks, FakeDisk }

with Fs, Disk, Disks, FileInfo, FileControl = FakeDisk.new()

test "SIGHUP is seen to be ignored, or not, whichever other signals are" {
  is_ignored = each(true, false)
  others = each(0..16) * 2  // These are the next four signals' bits.
  mask = others + if is_ignored { 1 } else { 0 }
  Fs.files["/proc/77/status"] = concat(["SigBlk:\t{1.hex(16)}\nSigIgn:\t{mask.hex(16)}\n"])
  expect ignores_hangups(77) == is_ignored
}
