test "dot numbers become Unicode braille" {
  expect as_braille(parse("1-45-123456-31") else panic("these are cells")) == "⠁⠘⠿⠅"
  expect as_braille([blank]) == "\u{2800}"
}

test "anything but distinct dots from 1 to 6 is refused" {
  expect parse(each("", "0", "7", "11", "1-", "-1", "1--2", "a", "1 2", "१")) is none
}

test "dot numbers read back as the same cells" (cells: Cells) {
  expect parse(as_dots(cells)) == if cells.has(blank) { none } else { some(cells) }
}

test "BRF has a character for each cell, and ends a line with CR LF" {
  all = List.filled_by(64, cell => Cell(cell))
  expect as_line(all, :brf)
    == " A1B'K2L@CIF/MSP\"E3H9O6R^DJG>NTQ,*5<-U8V.%[$+X!&;:4\\0Z7(_?W]#Y)=\r\n"
}
