import codec

fn levels_of(sound: Stereo) -> List<Int> {
  sound.bytes(sound.peak()).load_le16s(bits => Int(i16.wrap(bits)))
}

test "the header is that of 16-bit stereo at 44,100 Hz" {
  expect frame_count(4, 240) == 220_500
  expect codec.hex(header(220_500))
    == "52494646"
      + "74750d00"
      + "57415645666d7420"
      + "10000000"
      + "01000200"
      + "44ac0000"
      + "10b10200"
      + "04001000"
      + "64617461"
      + "50750d00"
}

test "the ears take turns, and only a sound that would clip is turned down" {
  expect levels_of(Stereo { left: [0.0, 0.25], right: [-0.75, 0.125] }) == [0, -24_575, 8192, 4096]
  expect levels_of(Stereo { left: [0.0, 1.0], right: [-2.0, 0.5] }) == [0, -32_112, 16_056, 8028]
}

test "no sound reaches the end of the scale" (levels: List<(i16, i16)>) {
  sound = Stereo {
    left: levels.map(pair => F32(pair.0) / 1000.0),
    right: levels.map(pair => F32(pair.1) / 1000.0),
  }

  expect levels_of(sound).all(level => level.abs() < 32_767)
}
