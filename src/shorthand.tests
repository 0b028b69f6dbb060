import ./glossary as glossaries
import ./lines

// Returns the expanded notes, or their problems.
fn outcome(notes: Str) -> Text? {
  glossary = glossaries.parse("m = many\nf = fine\nrts = f roots\nc = common\nc = coarse")
  tokens = lines.split(notes)[0].tokens()
  expand(tokens, :notes, glossary) catch rejected {
    rejected.problems.map(problem => "{problem}").join("\n")
  }
}

test "words are expanded once, and quoted text and punctuation are kept" {
  expect outcome(`m  f rts ,"c x";f`) == "many fine f roots, c x; fine"
  expect outcome(`""`) is none
}

test "each unknown or ambiguous word is reported where it stands" {
  expect outcome("mf c roots") == """
    1:1: unknown notes abbreviation "mf"
    1:4: ambiguous notes abbreviation "c": "common" (glossary line 4) or "coarse" (glossary line 5)
    1:6: unknown notes abbreviation "roots"
    """
}
