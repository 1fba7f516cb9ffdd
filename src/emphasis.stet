// The two styles of emphasis.

pub type Style = bold | italic

pub data Emphasis { bold: Bool = false, italic: Bool = false }

pub fn Emphasis.has(self, style: Style) -> Bool {
  match style {
    :bold => @bold
    :italic => @italic
  }
}
