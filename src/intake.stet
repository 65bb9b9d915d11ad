// Reads CSV files in pieces, on all cores. No cell may have a line break, so a file can be cut at
// the end of any line.
import cores
import io
import ./batches { Batch }
import ./records { Parsed, Parser, Purpose, Sheet }
import ./refusals { Refused }

// A piece of this size stays in a core's cache while it's parsed.
const default_piece_bytes = 1 << 18

// A piece is read with this much more, in the hope that its last line ends there.
const overlap = 256

type PieceBytes = Int where 1 <= it <= default_piece_bytes

// What has been read of a file so far.
data Progress { name: Text, lines: Size, batch: Batch = Batch {} }

// Reads a file, or standard input if there's no path. `name` is for messages.
pub fn read(
  path: Path?,
  name: Str,
  purpose: Purpose,
  piece_bytes: PieceBytes = default_piece_bytes,
) -> Batch {
  // It's the only code that opens a file by its path, and it changes none.
  claim never uses files except [files.read]

  some(named) = path else return read_stream(io.stdin(), name, purpose, piece_bytes)
  file = io.open(named)
  var reader = file.reader()
  size = reader.size() else return read_stream(reader, name, purpose, piece_bytes)
  if size <= piece_bytes { return read_stream(reader, name, purpose, piece_bytes) }

  var progress = Progress { name, lines: 0 }
  sheet = read_header(edit reader, edit progress)
  body = reader.position()
  starts = List.filled_by((size - body).ceil_div(piece_bytes), n => body + n * piece_bytes)
  done = cores.fold(
    starts,
    :in_order,
    progress,
    start => parse_piece(file, sheet, purpose, start, min(start + piece_bytes, size), size),
    (edit so_far, take parsed) => so_far.add(parsed),
  )

  take done.batch
}

// Parses the lines that begin from `start` up to `end`. The header comes before them.
fn parse_piece(
  file: io.File,
  sheet: Sheet,
  purpose: Purpose,
  start: Size,
  end: Size,
  size: Size,
) -> Parsed {
  var bytes = read_part(file, start - 1, min(end + overlap, size))
  first = bytes[..end - start].find('\n') else return Parsed {}
  var searched = end - start
  loop {
    if bytes[searched..].find('\n') is some(at) {
      return records.parse(sheet, bytes[first + 1..searched + at + 1], purpose)
    }

    searched = bytes.size
    next = start - 1 + searched
    if next == size { return records.parse(sheet, bytes[first + 1..], purpose) }
    bytes.append(read_part(file, next, min(next + searched, size)))
  }
}

// The file is busy if it has become shorter since it was opened.
fn read_part(file: io.File, start: Int, end: Int) -> List<u8> {
  file.read_exact(start, end - start) else fail file.error(:busy)
}

data Stream { reader: io.Reader, piece_bytes: PieceBytes }

fn read_stream(
  take input: io.Reader,
  name: Str,
  purpose: Purpose,
  piece_bytes: PieceBytes,
) -> Batch {
  var stream = Stream { reader: input, piece_bytes }, progress = Progress { name, lines: 0 }
  sheet = read_header(edit stream.reader, edit progress)

  // Most inputs are one piece, which isn't worth starting the cores for.
  if stream.next() is some(piece) { progress.add(records.parse(sheet, piece, purpose)) }
  if stream.reader.fill(1) == 0 { return take progress.batch }
  (done, _) = cores.fold_stream(
    stream,
    Stream.next,
    :in_order,
    progress,
    piece => records.parse(sheet, piece, purpose),
    (edit so_far, take parsed) => so_far.add(parsed),
  )

  take done.batch
}

// Returns the next piece, which has whole lines.
fn Stream.next(edit self) -> List<u8>? {
  var wanted: Int = @piece_bytes
  loop {
    size = @reader.fill(wanted)
    if size == 0 { return none }
    last = min(size, @piece_bytes) - 1
    end = @reader.buffered()[last..].find('\n').map(at => last + at + 1)
    if end is not none or size < wanted {
      piece = copy @reader.buffered()[..end else size]
      @reader.skip(piece.size)
      return piece
    }

    wanted = size + max(overlap, size - @piece_bytes)
  }
}

fn read_header(edit reader: io.Reader, edit progress: Progress) -> Sheet {
  var parser = Parser.new()
  while reader.read_line() is some(line) {
    progress.lines += 1
    sheet = parser.read_header(line) catch Refused(e) { fail progress.refusal(e.reason) }
    if sheet is some(found) { return found }
  }

  fail progress.refusal("there's no header")
}

fn Progress.add(edit self, take parsed: Parsed) {
  @lines += parsed.lines
  if parsed.problem is some(reason) { fail @refusal(reason) }
  @batch.append(take parsed.batch)
}

fn Progress.refusal(self, reason: Str) -> Refused {
  Refused { reason: "{@name}:{@lines}: {reason}" }
}
