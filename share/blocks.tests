// These are the starts of the hashes that sha256sum prints.
expect digest("abc") == 0xba78_16bf_8f01_cfea
expect digest(List.filled(block_size, u8(0))) == 0xad7f_acb2_586f_c6e9

test "damage to any byte of a block changes its digest" {
  var block = List.filled(each(block_size, 5), u8(0))
  good = digest(block)
  for at in 0..block.size {
    block[at] = 1
    expect digest(block) != good
    block[at] = 0
  }
}
