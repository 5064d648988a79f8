import ./plain_text

fn written(access: Access) -> [u8; written_size] {
  var line = [u8(0); written_size]
  write(access, edit line)
  line
}

expect written(Access { instruction: 0x89ab_cdef, address: 0x0123_4567_89ab_cdef })[..]
  == "89abcdee W 0123456789abcdef\n".bytes

test "a line is written as the plain version writes it" (access: Access) {
  expect written(access)[..] == "{plain_text.line_of(access)}\n".bytes
}
