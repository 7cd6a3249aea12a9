part of proved

spec fn doubled(bytes: [u8], special: u8) -> [u8] {
  first = bytes.first() else return []
  (if first == special { [first, first] } else { [first] }) + doubled(bytes[1..], special)
}

proof fn replacing_doubles(bytes: [u8], special: u8) {
  decreases bytes.size
  claim bytes.replace([special], [special, special]) == doubled(bytes, special)

  if bytes.find_bytes([special]) is some(at) {
    // Nothing changes before the first special byte, and the rest follows by induction.
    start_is_kept(bytes, special, at)
    replacing_doubles(bytes[at + 1..], special)
  }
}

proof fn start_is_kept(bytes: [u8], special: u8, count: Int) {
  require 0 <= count <= bytes.size, every i in 0..count { bytes[i] != special }
  claim doubled(bytes, special) == bytes[..count] + doubled(bytes[count..], special)

  if count > 0 { start_is_kept(bytes[1..], special, count - 1) }
}

proof fn doubling_reads_back(content: [u8], close: u8, rest: [u8]) {
  require rest.first() != close
  claim read_to_close(doubled(content, close) + [close] + rest, close, false)
    == Reading { content, rest }

  if content.size > 0 { doubling_reads_back(content[1..], close, rest) }
}

proof fn escaping_reads_back(content: [u8], close: u8, rest: [u8]) {
  require rest.first() != close, close != '\\'
  claim read_to_close(doubled(doubled(content, '\\'), close) + [close] + rest, close, true)
    == Reading { content, rest }

  if content.first() is some(first) {
    escaping_reads_back(content[1..], close, rest)
    tail = doubled(doubled(content[1..], '\\'), close)
    prove doubled(doubled(content, '\\'), close)
      == (if first == close or first == '\\' { [first, first] } else { [first] }) + tail
  }
}
