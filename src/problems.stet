// What's wrong with a text, and where.

// Both count from 1, and the column counts characters.
pub data Place { line: Int, column: Int }

pub data Problem { place: Place, message: Text }
