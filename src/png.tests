// The expected bytes are what zlib gives with its Z_RLE strategy.
import codec

test "a whole file" {
  expect codec.hex(encode([[0, 0, 0], [255, 128, 1]], [[1, 0]]))
    == "89504e470d0a1a0a"
      + "0000000d4948445200000002000000010803000000c3fc8fb8"
      + "00000006504c5445000000ff8001577b25ff"
      + "0000000b494441547801636064000000050002e5333021"
      + "0000000049454e44ae426082"
}

test "a run that's longer than one copy" {
  expect codec.hex(compress([List.filled(300, u8(1))])) == "780163601c05440300b18b012d"
}

test "a byte with a nine-bit code, and a run that's too short to copy" {
  expect codec.hex(compress([List.filled(12, u8(200)) + [2, 2]])) == "7801633881049898004fc50965"
}
