// Opens the log, and gives its lines to a Track one at a time.
import cli
import io
import ./track { Track }

const byte_order_mark = "\u{feff}"

pub fn read_track(file: cli.FileOrDash?) -> Track {
  // No failure is passed over, whether it's a bad line, a read that breaks off or a changed file.
  claim if succeeds {
    Track.add_line never failed
      and last buffer_line returned 0
      and io.Reader.fill never failed
      and io.File.fail_if_changed never failed
  }

  // A file on standard input that's partly read, or open for writing too, only comes as a stream.
  // Seeing it change would take access to /dev/stdin, which package.stet doesn't give.
  opened: io.File? = if file?.path() is some(path) { io.open(path) } else { io.open_stdin() }
  source = opened else return read_lines(io.stdin())
  if source.stat().kind is not :file { return read_lines(source.reader()) }

  // A file that's written during the read could give parts of two logs, or part of a number.
  source.fail_if_changed(() => read_lines(source.reader()))
}

// `each_line` won't do here, since it hides whether the last line had an ending.
fn read_lines(take reader: io.Reader) -> Track {
  skip_byte_order_mark(edit reader)

  var loaded = Track.new()
  loop {
    size = buffer_line(edit reader)
    if size == 0 { return loaded }

    loaded.add_line(reader.buffered()[..size])
    reader.skip(size)
  }
}

fn skip_byte_order_mark(edit reader: io.Reader) {
  // A pipe may give the mark in pieces, so wait for the whole first line before looking for it.
  // The line stays in the buffer, and is measured again once the mark is gone.
  _ = buffer_line(edit reader)
  if reader.buffered().starts_with(byte_order_mark) { reader.skip(byte_order_mark.size) }
}

// Buffers the next line, and returns its size with any ending, or 0 at the end of the input.
// It's `inline` only for speed, since the compiler would otherwise make a call for every line.
inline fn buffer_line(edit reader: io.Reader) -> Size {
  claim if succeeds { io.Reader.fill never failed }

  // A line runs to its first LF, and lacks one only if asking for more input gave no more.
  claim if succeeds {
    match reader.buffered().find('\n') {
      some(at) => result == at + 1
      none => result == reader.buffered().size and io.Reader.fill(_, result + 1) returned result
    }
  }

  var searched: Size = 0
  while reader.fill(searched + 1) > searched {
    invariant searched <= reader.buffered().size and not reader.buffered()[..searched].has('\n')

    if reader.buffered()[searched..].find('\n') is some(at) { return searched + at + 1 }
    searched = reader.buffered().size
  }

  searched
}
