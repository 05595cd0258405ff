import codec

test "a short file is right to the byte" {
  sound = [Stereo { left: 1.0, right: -1.0 }, Stereo { left: 0.0, right: 0.25 }]
  expect codec.hex(encode(sound, 44_100))
    == "524946462c00000057415645"
      + "666d7420100000000100020044ac000010b1020004001000"
      + "6461746108000000ff7f018000000020"
}
