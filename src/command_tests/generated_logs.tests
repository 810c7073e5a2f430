// Builds logs from generated lines, and gives them to the command in pieces.
import server/scenarios { CommandResult }
import ../main { Pipe, run_on_pipe }

pub type GoodLine = plain(Int) | padded(Int) | signed(u16) | named(Int) | empty | spaces

pub type PieceSize = Int where 1 <= it <= 40

// The ways to lay out and deliver a log, none of which should change its report.
pub data Layout { has_mark: Bool, has_crlf: Bool, has_final_newline: Bool, piece_size: PieceSize }

pub fn GoodLine.bytes(self) -> List<u8> {
  match self {
    :plain(number) => "{number}".bytes
    :padded(number) => " \t{number} ".bytes
    :signed(number) => "+00{number}".bytes
    :named(number) => "{number}\t@ Café @ {number} ".bytes
    :empty => []
    :spaces => " \t".bytes
  }
}

pub fn GoodLine.number(self) -> Int? {
  match self {
    :plain(number) | :padded(number) | :named(number) => number
    :signed(number) => Int(number)
    :empty | :spaces => none
  }
}

pub fn lay_out(lines: [List<u8>], layout: Layout) -> List<u8> {
  var input = if layout.has_mark { copy "\u{feff}".bytes } else { List<u8>() }
  for at, line in lines {
    input.extend(line)
    if at < lines.size - 1 or layout.has_final_newline {
      input.extend(if layout.has_crlf { "\r\n" } else { "\n" })
    }
  }

  input
}

pub fn run_on_bytes(input: [u8], layout: Layout) -> CommandResult {
  run_on_pipe(Pipe { input, piece_size: layout.piece_size })
}
