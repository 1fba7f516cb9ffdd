// Reads a book's markup: **bold**, *italic* or _italic_, with blank lines between paragraphs,
// # before a heading, and a backslash where a line has to end.
//
// A span may run over any number of paragraphs, so a forgotten marker could turn the rest of the
// book inside out. To catch that, a marker has to touch the text that it opens or closes.
import unicode
import ./book { Block, Gap, Position, Problem }
import ./emphasis { Emphasis, Style }
import ./refusals

// A character of the book that's neither markup nor a space. `block` is its paragraph's kind.
pub data Printed { char: Char, gap: Gap, block: Block, emphasis: Emphasis, position: Position }

pub data Parsed { printed: List<Printed>, problems: List<Problem> }

table Marker | text: Str | style: Style {
  two_stars  | "**"      | :bold
  star       | "*"       | :italic
  underscore | "_"       | :italic
}

// What a run of markers follows. It can only close a span after text, and not where a word begins.
table Preceding       | label: Str {
  text                | "text"
  space               | "a space"
  opening_punctuation | "an opening quote or bracket"
}

// `start` is the number of characters that were printed before the span.
data OpenSpan { marker: Marker, position: Position, start: Size }

type Reader {
  printed: List<Printed> = [],
  problems: List<Problem> = [],
  open: Map<Style, OpenSpan> = Map(),
  gap: Gap = :paragraph,
  block: Block = :text,
}

// A character that can't be markup or a space.
pub spec fn is_text(char: Char) -> Bool {
  char is not '*' | '_' | '\\' | '\t' and unicode.category(char) != :space_separator
}

// An odd number of backslashes comes right before the character `at`.
spec fn is_escaped(chars: [Char], at: Int) -> Bool {
  0 < at <= chars.size and chars[at - 1] == '\\' and not is_escaped(chars, at - 1)
}

// The line begins with `count` #s, and then a space.
spec fn has_heading_signs(chars: [Char], count: Int) -> Bool {
  0 < count < chars.size
    and (every at in 0..count { chars[at] == '#' })
    and (chars[count] == '\t' or unicode.category(chars[count]) == :space_separator)
}

// The text among the first `count` characters of a line, each with its line and column. The #s that
// begin a heading aren't text, and an escaped one has the column of its backslash.
pub spec fn text_on(chars: [Char], line: Int, count: Int) -> List<(Char, Int, Int)> {
  if not (0 < count <= chars.size) { return [] }
  if any signs in count..chars.size { has_heading_signs(chars, signs) } { return [] }
  before = text_on(chars, line, count - 1)
  char = chars[count - 1]
  column = if char == '#' and is_escaped(chars, count - 1) { count - 1 } else { count }
  if is_text(char) { before + [(char, line, column)] } else { before }
}

// The same, for the first `count` lines.
pub spec fn text_in(lines: [Str], count: Int) -> List<(Char, Int, Int)> {
  if not (0 < count <= lines.size) { return [] }
  chars = lines[count - 1].chars.remaining()
  text_in(lines, count - 1) + text_on(chars, count, chars.size)
}

pub spec fn text_among(printed: [Printed]) -> List<(Char, Int, Int)> {
  printed
    .filter(one => is_text(one.char))
    .map(one => (one.char, one.position.line, one.position.column))
}

// Carries on after a problem, so that one run can report them all.
pub fn parse(text: Str) -> Parsed {
  // All of the text is handed over, once, in order and with its place, however broken the markup.
  claim text_among(result.printed) == text_in(text.lines(), text.lines().size)

  var reader = Reader {}
  for index, line in text.lines() { reader.read_line(line.char_list(), index + 1) }

  for _, span in copy reader.open {
    reader.report(span.position, "this {span.marker.text} is never closed")
  }

  Parsed { printed: take reader.printed, problems: take reader.problems }
}

// Other invisible characters, such as a form feed, are left for the letter table to know or not.
fn is_space(char: Char) -> Bool { char == '\t' or unicode.category(char) == :space_separator }

fn is_marker(char: Char) -> Bool { char is '*' | '_' }

// `before` is the line up to a run of markers. Quotes and brackets only open a word if text
// follows.
fn preceding_of(before: [Char], precedes_text: Bool) -> Preceding {
  last = before.last() else return :space
  if is_space(last) { return :space }
  if precedes_text and ends_with_opening_punctuation(before) { :opening_punctuation } else { :text }
}

// Back to a space or the line's start, there's nothing but opening quotes and brackets.
fn ends_with_opening_punctuation(chars: [Char]) -> Bool {
  other = chars.last_where(char => char is not '(' | '[' | '“' | '‘' | '"' | '\'') else return true
  is_space(other)
}

// A backslash that's last on its line, apart from spaces. The caller has passed over any escapes.
fn marks_line_end(chars: [Char], at: Size) -> Bool {
  chars[at] == '\\' and chars[at + 1..].all(is_space)
}

// How many #s make this line a heading. That's 0 for any other line.
fn heading_level(chars: [Char]) -> Size {
  claim every count: Int {
    has_heading_signs(chars, count) == (count > 0 and count == result)
  }

  count = chars.find_where(char => char != '#') else return 0
  if is_space(chars[count]) { count } else { 0 }
}

fn Reader.read_line(edit self, chars: [Char], line: Int) {
  claim text_among(@printed) == text_among(old @printed) + text_on(chars, line, chars.size)

  level = heading_level(chars)
  follows_heading = @block != :text
  @block = match level {
    0 => :text
    1 => :chapter_heading
    else => :heading
  }

  begins_paragraph = level > 0 or follows_heading or chars.all(is_space)
  @gap = @gap.widest(if begins_paragraph { :paragraph } else { :space })
  printed_before = @printed.size
  var at: Int = level
  while at < chars.size {
    invariant level <= at <= chars.size
    invariant text_among(@printed) == text_among(old @printed) + text_on(chars, line, at)
    invariant not (is_escaped(chars, at) and chars.get(at) is some('\\' | '#'))

    char = chars[at]
    position = Position { line, column: at + 1 }
    if is_marker(char) {
      at = @read_markers(chars, at, line)
    } else if char == '\\'
        and chars.get(at + 1) is some(next)
        and (is_marker(next) or next is '\\' | '#') {
      @print(next, position)
      at += 2
    } else if marks_line_end(chars, at) {
      @gap = @gap.widest(:line_end)
      at += 1
    } else {
      if is_space(char) { @gap = @gap.widest(:space) } else { @print(char, position) }
      at += 1
    }
  }

  if level > 0 and @printed.size == printed_before { @problems.push(refusals.empty_heading(line)) }
}

// Reads the run of markers that begins at `start`, and returns where it ends.
fn Reader.read_markers(edit self, chars: [Char], start: Size, line: Int) -> Int {
  proved require start <= chars.size
  claim start <= result <= chars.size
    and text_on(chars, line, result) == text_on(chars, line, start)
  claim text_among(@printed) == text_among(old @printed)
  claim every at in start..result { is_marker(chars[at]) }
  claim result == chars.size or not is_marker(chars[result])

  end = start + (chars[start..].find_where(char => not is_marker(char)) else chars.size - start)
  precedes_text = end < chars.size and not is_space(chars[end]) and not marks_line_end(chars, end)
  preceding = preceding_of(chars[..start], precedes_text)
  if preceding == :space and not precedes_text {
    for at in start..end { @print(chars[at], Position { line, column: at + 1 }) }
    return end
  }

  var at = start
  while at < end {
    marker = @first_marker(chars[at..end])
    position = Position { line, column: at + 1 }
    if @open.swap_remove(marker.style) is some(span) {
      @close(span, marker, position, preceding)
    } else if precedes_text {
      @open[marker.style] = OpenSpan { marker, position, start: @printed.size }
    } else {
      @report(position, "this {marker.text} has no span to close")
    }

    at += marker.text.size
  }

  end
}

fn Reader.first_marker(self, run: [Char]) -> Marker {
  match run {
    ['*', '*', ..] if not @is_between_italics() => :two_stars
    ['*', ..] => :star
    else => :underscore
  }
}

// Bold has only just opened, so two more stars can't close it. They end one italic span and begin
// the next, as the last two in the middle of ***a******b*** do.
fn Reader.is_between_italics(self) -> Bool {
  @open.get(:bold)?.start == @printed.size
    and @open.get(:italic) is some(italic)
    and italic.marker == :star
    and italic.start < @printed.size
}

fn Reader.close(
  edit self,
  span: OpenSpan,
  marker: Marker,
  position: Position,
  preceding: Preceding,
) {
  opener = "the {span.marker.text} at {span.position.text()}"
  if span.start == @printed.size {
    @report(span.position, "this span is empty; write **bold** or _italic_")
  } else if preceding != :text {
    @report(position, "this {marker.text} follows {preceding.label}, but {opener} is still open")

    // It was most likely meant to open the next span.
    @open[marker.style] = OpenSpan { marker, position, start: @printed.size }
  } else if marker != span.marker {
    @report(position, "this {marker.text} doesn't match {opener}")
  } else if marker == :star
      and @open.get(:bold) is some(bold)
      and span.start < bold.start < @printed.size {
    // *a**b* looks like two italic spans, but its middle opens bold.
    @report(bold.position, "this ** opens bold that outlasts {opener}; write italics with _ here")
  }
}

fn Reader.print(edit self, char: Char, position: Position) {
  emphasis = Emphasis { bold: @open.has(:bold), italic: @open.has(:italic) }
  @printed.push(Printed { char, gap: @gap, block: @block, emphasis, position })
  @gap = :joined
}

fn Reader.report(edit self, position: Position, message: Str) {
  @problems.push(Problem { position, message })
}
