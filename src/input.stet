// The input. A large file is read a piece at a time, and isn't stored in memory.
import io
import ./piece { Lines }
import ./scanner

// A piece fits in a core's own cache, and its statements fit in a page of the ledger.
const usual_piece_size = 1 << 17

// How far past a piece's end its last line is first looked for.
const overlap = 512

type Contents = in_memory(List<u8>) | on_disk(io.File, opened: io.Stat)

pub type Input { contents: Contents, size: Size, pub readonly piece_size: Size }
  where piece_size > 0

pub fn Input.of_bytes(take bytes: List<u8>, piece_size: Size = usual_piece_size) -> Input {
  size = bytes.size
  Input { contents: :in_memory(bytes), size, piece_size }
}

// Opens standard input if there's no path.
pub fn Input.open(path: Path?, piece_size: Size = usual_piece_size) -> Input {
  reader = io.reader_or_stdin(path)
  if path is some(named) and (reader.size() else 0) > piece_size {
    file = io.open(named)
    opened = file.stat()
    return Input { contents: :on_disk(file, opened), size: opened.size, piece_size }
  }

  Input.of_bytes(reader.read_all(), piece_size)
}

// Passages are read again to be quoted, so they could be wrong if the file had been edited in
// place.
pub fn Input.fail_if_changed(self) {
  if @contents is :on_disk(file, opened) and file.stat() != opened { fail file.error(:changed) }
}

pub fn Input.piece_count(self) -> Size { @size.ceil_div(@piece_size) }

// Where a piece's text starts. That's a byte early, to show whether a line begins with the piece.
pub fn Input.offset_of(self, piece: Size) -> Size { max(piece * @piece_size - 1, 0) }

// The lines that begin in a piece.
pub fn Input.lines(self, piece: Size) -> Lines {
  offset = @offset_of(piece)
  end = min((piece + 1) * @piece_size, @size) - offset
  var text = @read(offset, end + overlap)
  start = if piece == 0 { 0 } else { text[..end].find_or_end('\n') + 1 }
  if start >= end { return Lines { text: [], start: 0, end: 0 } }

  last_end = @find_line_end(edit text, offset, end - 1)
  text.grow_to(last_end + 1 + scanner.padding, '\n')
  Lines { text, start, end }
}

// `text` holds the input from `offset` on. This reads more until it has the LF that follows `from`,
// or the input ends.
pub fn Input.find_line_end(self, edit text: List<u8>, offset: Size, from: Size) -> Size {
  var end = from
  loop {
    end += text[end..].find_or_end('\n')
    if end < text.size or offset + end == @size { return end }
    text.append(@read(offset + text.size, max(text.size, 4 * overlap)))
  }
}

fn Input.read(self, offset: Size, most: Size) -> List<u8> {
  size = min(most, @size - offset)
  match @contents {
    :in_memory(bytes) => copy bytes[offset..offset + size]
    :on_disk(file, _) => file.read_exact(offset, size) else fail file.error(:changed)
  }
}
