// A mistake on one line of the rules or the trace. Lines count from 1.
pub data BadLine { line: Size, message: Text }

// `line` has a file's first bad byte.
pub data NotUtf8 { line: Size }

// Only a bad file is gone through a second time, to find the line.
pub fn decode(bytes: [u8]) -> Str {
  claim succeeds == is_utf8(bytes)
  claim if succeeds { result.bytes == bytes }
  claim if fails NotUtf8(bad) { is_first_bad_line(bytes, bad.line) }

  if bytes.utf8() is some(text) { return text }
  at = bytes.find_invalid_utf8() else panic("the bytes aren't UTF-8")
  fail NotUtf8 { line: bytes[..at].count(byte => byte == '\n') + 1 }
}

// Whether this line has a byte that begins no whole character, with only good text before it.
spec fn is_first_bad_line(bytes: [u8], line: Int) -> Bool {
  any at in 0..bytes.size {
    is_utf8(bytes[..at])
      and not utf8_whole(bytes, at)
      and bytes[..at].count(byte => byte == '\n') == line - 1
  }
}
