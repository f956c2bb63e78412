import codec

test "a file has a standard header, and then the left and right samples in turn" {
  file = encode([Frame { left: 2.0, right: -1.0 }, Frame { right: 0.5 }], 2)
  expect codec.hex(file[..44])
    == "524946462c00000057415645666d74201000000001000200"
      + "44ac000010b10200040010006461746108000000"
  samples = List.filled_by(4, i => i16.wrap(file.le16(44 + 2 * i) else panic("too short")))
  expect samples == [29_000, -14_500, 0, 7250]
  expect file.size == 52
}

test "silence stays silent" { expect encode([Frame {}], 1)[44..] == [0, 0, 0, 0] }

test "a longer file has the same samples, and then silence" (levels: List<(i16, i16)>, extra: u8) {
  frames = levels.map(((left, right)) => Frame { left: F64(left), right: F64(right) })
  file = encode(frames, frames.size + extra)
  expect file[44..] == encode(frames, frames.size)[44..] + List.filled(4 * Int(extra), u8(0))
  expect file.le32(4) == u32(file.size - 8) and file.le32(40) == u32(file.size - 44)
}
