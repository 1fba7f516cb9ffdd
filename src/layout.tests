// Each digit of `text` is a piece of that width, / is a paragraph break and ; is a marked line end.
// The result has the digits of each line.
fn broken(text: Str, width: Size) -> Text {
  var pieces = List<Piece>(), gap = Gap.paragraph
  for char in text.chars {
    if char.to_digit(10) is some(digit) {
      pieces.push(Piece { gap, cells: List.filled(digit, Cell(1)) })
    }

    gap = match char {
      '/' => :paragraph
      ';' => :line_end
      ' ' => :space
      else => :joined
    }
  }

  lines = break_lines(pieces, LineShape { width, continuation: [2] })
  lines
    .map(line => pieces[line.start..line.end].map(piece => "{piece.cells.size}").join(""))
    .join("|")
}

test broken {
  "", 10          => ""
  "12 4 55 1", 10 => "124|55|1"
  "12 5 4 1", 10  => "12|54|1"
  "1/2/3 1", 10   => "1|2|31"
  "1 3333 1", 10  => "1|333|31"
  "1 551", 10     => "1|5|51"
  "45", 10        => "4|5"
}

test "a line ends at a mark, and the next one has the whole width" {
  expect broken("1;2 3;4", 10) == "1|23|4"
  expect broken("1;55;4 5", 10) == "1|55|45"
  expect broken("4 4 1;1 551;1", 10) == "4|41|1|5|51|1"
}

test "a letter that can't fit beside an indent or a continuation sign is refused" {
  expect broken("1/9", 10) fails Stuck { piece: 1, reason: :too_wide }
  expect broken("1 91", 9) fails Stuck { piece: 1, reason: :too_wide }
  expect broken("1 9", 9) == "1|9"
}

test "a line can't seem to go on past a mark" {
  shape = LineShape { width: 10, continuation: [2] }
  first = Piece { gap: :paragraph, cells: [2] }
  expect break_lines([first, Piece { gap: :line_end, cells: [1] }], shape) fails Stuck {
    piece: 0,
    reason: :false_continuation_at_mark,
  }

  expect break_lines([first, Piece { gap: :paragraph, cells: [1] }], shape).size == 2
}
