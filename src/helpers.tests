// What the tests of several modules share.
import ./book { Gap, Problem }

pub const nepali: Str = embed "../samples/nepali.letters"
pub const house: Str = embed "../samples/house.rules"

// Each problem's place and message, with | between them.
pub fn listed(problems: [Problem]) -> Text {
  problems.map(problem => "{problem.position.text()} {problem.message}").join("|")
}

// A paragraph begins with ¶, and a marked line end is ↵.
pub fn shown_gap(gap: Gap, joined: Str = "") -> Text {
  match gap {
    :joined => joined
    :space => " "
    :line_end => "↵"
    :paragraph => "¶"
  }
}
