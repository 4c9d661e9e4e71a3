// The lines that a caller has sent while the server was waiting for it to read. They're kept in
// small pieces, so that they take little more memory than their size, and give it back as they go.
pub type HeldLines {
  pieces: Deque<List<u8>> = Deque(),
  position: Size = 0,           // Where the next line begins in the first piece.
  pub readonly size: Size = 0,  // Of all the pieces.
}

pub fn HeldLines.new() -> HeldLines { HeldLines {} }

// The piece's last line ends with it, even if there's no newline.
pub fn HeldLines.add(edit self, piece: [u8]) {
  require not piece.is_empty()

  @pieces.push_back(copy piece)
  @size += piece.size
}

// Returns the next line, without its LF or CR LF.
pub fn HeldLines.take_line(edit self) -> List<u8>? {
  piece = try @pieces.first()
  text = piece[@position..].cut('\n').0
  line = copy (text.strip_suffix("\r") else text)
  @position += text.size + 1
  if @position >= piece.size {
    @size -= piece.size
    @position = 0
    _ = @pieces.pop_front()
    if @size == 0 { @pieces = Deque() }
  }

  line
}

test "lines come back in order, and their room with them" {
  var held = HeldLines()
  held.add("a\r\n\nb\n")
  held.add("c")
  expect held.size == 7
  for line in ["a", "", "b"] { expect held.take_line()?.utf8_lossy() == line }
  expect held.size == 1 and held.take_line()?.utf8_lossy() == "c"
  expect held.size == 0 and held.take_line() is none
}
