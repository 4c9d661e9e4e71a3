// The lines that a caller has sent while the server was waiting for it to read. They're kept in
// small pieces, so that they take little more memory than their size, and give it back as they go.

// ## The room that all callers share

pub shared port HeldInput = Room { has_room, reserve, release }

pub type Room { spare_bytes: Int }

pub fn Room.new(max_bytes: Size) -> Room { Room { spare_bytes: max_bytes } }

fn Room.has_room(self) -> Bool { @spare_bytes > 0 }

fn Room.reserve(edit self, size: Size) -> Reservation {
  @spare_bytes -= size
  Reservation { size }
}

fn Room.release(edit self, size: Size) { @spare_bytes += size }

// The room is given back however its piece goes, even if a panic or a limit stops the connection.
unique type Reservation { size: Size } cleanup HeldInput.release(size)

// ## One caller's lines

// Nothing reads the reservation. It only has to be dropped along with the bytes.
type Piece { bytes: List<u8>, reservation: Reservation }

pub type HeldLines {
  pieces: Deque<Piece> = Deque(),
  position: Size = 0,  // Where the next line begins in the first piece.
}

pub fn HeldLines.new() -> HeldLines { HeldLines {} }

pub fn HeldLines.is_empty(self) -> Bool { @pieces.is_empty() }

// The piece's last line ends with it, even if there's no newline.
pub fn HeldLines.add(edit self, piece: [u8]) {
  require not piece.is_empty()

  @pieces.push_back(Piece { bytes: copy piece, reservation: HeldInput.reserve(piece.size) })
}

// Returns the next line, without its LF or CR LF.
pub fn HeldLines.take_line(edit self) -> List<u8>? {
  piece = try @pieces.first()
  text = piece.bytes[@position..].cut('\n').0
  line = copy (text.strip_suffix("\r") else text)
  @position += text.size + 1
  if @position >= piece.bytes.size {
    @position = 0
    _ = @pieces.pop_front()
    if @pieces.is_empty() { @pieces = Deque() }
  }

  line
}

test "lines come back in order, and their room with them" with HeldInput = Room(10) {
  var held = HeldLines()
  held.add("a\r\n\nb\n")
  held.add("c")
  expect HeldInput.spare_bytes == 3
  for line in ["a", "", "b"] { expect held.take_line()?.utf8_lossy() == line }
  expect HeldInput.spare_bytes == 9 and held.take_line()?.utf8_lossy() == "c"
  expect HeldInput.spare_bytes == 10 and held.is_empty() and held.take_line() is none
}

test "the room for lines that are never taken comes back too" with HeldInput = Room(4) {
  var held = HeldLines()
  held.add("a\nb\n")
  expect not HeldInput.has_room()
  _ = take held
  expect HeldInput.spare_bytes == 4
}
