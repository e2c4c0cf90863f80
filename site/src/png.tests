import codec

// The checksums here are from Python's zlib, which also reads the rows back.
test "four pixels make the file that another program does" {
  expect codec.hex(encode([255, 0, 0, 0, 255, 0, 0, 0, 255, 250, 251, 252], 2))
    == "89504e470d0a1a0a0000000d4948445200000002000000020802000000fdd49a73"
      + "0000001e494441547801000700f8ff00ff000000ff00010700f8ff000000fffafbfc1fd405eff28f2c88"
      + "0000000049454e44ae426082"
}
