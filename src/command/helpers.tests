// Runs the real main on a simulated machine. Expected output is written out by hand, here and in
// the tests, so that it's independent of the code that prints it.
import server/scenarios { CommandResult, run_command }
import /src/main

// A test brings its own glossary only if that's what it's about.
pub const words = """
  dk = dark
  [color]
  br = brown
  gr = gray
  yl = yellowish
  [texture]
  sil = silt loam
  l = loam
  cl = clay loam
  gr = gravelly
  [notes]
  2 = moderate
  sbk = subangular blocky
  f = fine
  m = many
  rts = roots
  gr = gravel
  cb = cobbles
  pH = pH
  mot = mottles
  p200 = passes #200 sieve
  """

pub const good =
  "card P1\nBt | 35-80.5 | | l | \"2\"\" roots\"\nE | 0-45 | gr | |\nshared 35-45 E Bt\nend\n"

pub const good_profile = `{"card":"P1","horizons":[`
  + `{"label":"E","top_cm":0.00,"bottom_cm":45.00,"color":"gray","texture":null,"notes":null},`
  + `{"label":"Bt","top_cm":35.00,"bottom_cm":80.50,"color":null,"texture":"loam",`
  + `"notes":"2\" roots"}],`
  + `"shared_intervals":[{"top_cm":35.00,"bottom_cm":45.00,"horizons":["E","Bt"]}]}`
  + "\n"

pub const gapped = "card P2\nA | 5-10 | | |\nend\n"

// Each of the machine's files is named after its constant.
pub fn with_tool(scene: fn()) {
  scenarios.run(
    main.main,
    autostart: false,
    files: [("words", words), ("good", good), ("gapped", gapped)],
    scene,
  )
}

// Gives the cards on standard input, and the glossary in a file named glossary.
pub fn convert_cards(input: Str, glossary: Str = words) -> CommandResult {
  scenarios.write_file("glossary", glossary)
  run_command("-g glossary", input: input)
}

// What `convert_cards` gives if its glossary has this one problem.
pub fn glossary_refused(problem: Str) -> CommandResult {
  CommandResult {
    exit_code: 2,
    stderr: "glossary:{problem}\nsoilcard: the glossary has mistakes, so no card was converted\n",
  }
}

// The JSON for a horizon with no color, texture or notes.
pub fn undescribed(label: Str, top_cm: Str, bottom_cm: Str, continues: Bool = false) -> Text {
  mark = if continues { `"continues":true,` } else { "" }
  "\{\"label\":\"{label}\",\"top_cm\":{top_cm},\"bottom_cm\":{bottom_cm},{mark}"
    + `"color":null,"texture":null,"notes":null}`
}

// The line that's printed for a card, given the JSON of each horizon and each shared interval.
pub fn profile(name: Str, horizons: [Text], intervals: [Text] = []) -> Text {
  "\{\"card\":\"{name}\",\"horizons\":[{horizons.join(",")}],"
    + "\"shared_intervals\":[{intervals.join(",")}]}\n"
}

// The line for a card with one undescribed horizon, which starts at 0.
pub fn one_horizon(name: Str, label: Str, bottom_cm: Str) -> Text {
  profile(name, [undescribed(label, "0.00", bottom_cm)])
}
