// What's wrong with a text, and where.

// Both count from 1, and the column counts characters.
pub data Place { line: Int, column: Int }

pub data Problem { place: Place, message: Text }

// Why a card or a glossary can't be used. There's always something to tell the surveyor.
pub data Rejected { problems: List<Problem> } where problems.size > 0

pub Problem is Shown {
  fn text(self) -> Text { "{@place.line}:{@place.column}: {@message}" }
}
