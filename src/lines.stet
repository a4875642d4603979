// Splits a design file into lines of words, and reads the numbers in them.

// Something wrong with a design file. It has no line if it's about the whole file.
pub data Mistake { line: Int?, message: Text }

pub data Line { number: Int, keyword: Text, words: List<Text> }

// The values that a kind of number may have. They're far wider than any automaton needs, and only
// keep the arithmetic meaningful.
pub table Measure | noun: Str                 | low: F64 | high: F64 {
  length          | "a length in millimeters" | 0.01     | 10_000.0
  grams           | "a weight in grams"       | 0.01     | 1_000_000.0
  newtons         | "a force in newtons"      | 0.01     | 1_000_000.0
  angle           | "an angle in degrees"     | 0.0      | 360.0
  friction        | "a number"                | 0.0      | 2.0
  bounce          | "a number"                | 0.0      | 0.9
}

// Leaves out comments and blank lines.
pub fn split(text: Str) -> List<Line> {
  var lines = List<Line>()
  for index, line in text.trim_prefix("\u{feff}").lines() {
    words: List<Text> = line.cut('#').0.words().map(word => copy word)
    if words.first() is some(keyword) {
      lines.push(Line { number: index + 1, keyword, words: words[1..] })
    }
  }

  lines
}

pub fn Line.mistake(self, message: Str) -> Mistake { Mistake { line: @number, message } }

// Shows a correct line, when this one has the wrong number of words.
pub fn Line.unlike(self, example: Str) -> Mistake { @mistake("write this like `{example}`") }

pub fn Line.measure(self, word: Str, kind: Measure) -> F64 {
  if word.to_float() is some(value) and kind.low <= value <= kind.high { return value }
  fail @mistake("`{word}` should be {kind.noun} from {kind.low} to {kind.high}")
}

pub fn Line.only_word(self) -> Str {
  if @words.size != 1 {
    fail @mistake("`{@keyword}` needs exactly one value after it")
  }

  @words[0]
}

pub fn Line.only_measure(self, kind: Measure) -> F64 { @measure(@only_word(), kind) }

pub fn Line.whole_number(self, word: Str, low: Int, high: Int) -> Int {
  claim if succeeds { low <= result <= high and word.to_int() == result }

  if word.to_int() is some(value) and low <= value <= high { return value }
  range = if high == Int.max_value() { "of at least {low}" } else { "from {low} to {high}" }
  fail @mistake("`{word}` should be a whole number {range}")
}

// Finds the line with this keyword, and fails if there are two.
pub fn find(lines: [Line], keyword: Str) -> Line? {
  found = lines.filter(line => line.keyword == keyword)
  if found.size > 1 {
    fail found[1].mistake("`{keyword}` was already given on line {found[0].number}")
  }

  try found.first()
}

pub fn find_measure(lines: [Line], keyword: Str, kind: Measure) -> F64? {
  (try find(lines, keyword)).only_measure(kind)
}

// Whether there's a line with this keyword, which has to stand alone.
pub fn has_flag(lines: [Line], keyword: Str) -> Bool {
  line = find(lines, keyword) else return false
  if not line.words.is_empty() { fail line.unlike(keyword) }
  true
}
