// Compares the broker's frames with those that frames.tests builds from README.md.
import ./frames

test "a Missed carries its whole count" {
  slices = each(1, 255, 256, 65_536, 1 << 32, 1 << 56)
  expect encode_missed(slices) == frames.missed(slices)
}
