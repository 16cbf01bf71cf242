// Splits a design file into sections. Each is a line that begins with a keyword, and any indented
// lines below it. A # starts a comment.

pub data Mistake { line: Int?, message: Text }

pub Mistake is Shown {
  fn text(self) -> Text {
    if @line is some(number) { "line {number}: {@message}" } else { @message }
  }
}

pub table Keyword | has_body: Bool {
  steps           | false
  ticks           | false
  speed           | false
  slack           | false
  motor           | false
  hands           | false
  face            | false
  shape           | false
  glyphs          | true
  flourish        | true
  schedule        | true
}

pub data Line { number: Int, words: List<Text> }

pub fn Line.mistake(self, message: Str) -> Mistake { Mistake { line: @number, message } }

pub fn Line.whole_number(self, word: Str, low: Int, high: Int) -> Int {
  if word.to_int() is some(number) and low <= number <= high { return number }
  fail @mistake("expected a whole number from {low} to {high}, not '{word}'")
}

// The heading's words are those after the keyword.
pub data Section { keyword: Keyword, heading: Line, body: List<Line> = [] }

pub fn Section.value(self) -> Text {
  [word] = @heading.words else fail @heading.mistake("'{@keyword.name}' takes one value")
  word
}

pub type Outline { sections: List<Section> }

pub fn Outline.read(text: Str) -> Outline {
  var sections = List<Section>()
  for index, whole_line in text.trim_prefix("\u{feff}").lines() {
    (content, _) = whole_line.cut('#')
    line = Line { number: index + 1, words: content.words().map(word => copy word) }
    first = line.words.first() else continue

    if content[0].is_space() {
      if sections.last()?.keyword.has_body != true {
        fail line.mistake("only the lines below 'glyphs', 'flourish' or 'schedule' are indented")
      }

      sections[sections.size - 1].body.push(line)
    } else {
      keyword = Keyword.from_name(first) else fail line.mistake("unknown keyword '{first}'")
      sections.push(Section { keyword, heading: Line { ..line, words: line.words[1..] } })
    }
  }

  Outline { sections }
}

pub fn Outline.all(self, keyword: Keyword) -> List<Section> {
  @sections.filter(section => section.keyword == keyword)
}

pub fn Outline.only(self, keyword: Keyword) -> Section {
  match @all(keyword) {
    [] => fail Mistake { line: none, message: "there's no '{keyword.name}' line" }
    [section] => section
    [_, again, ..] => fail again.heading.mistake("'{keyword.name}' is given twice")
  }
}

pub fn Outline.whole_number(self, keyword: Keyword, low: Int, high: Int) -> Int {
  section = @only(keyword)
  section.heading.whole_number(section.value(), low, high)
}

test "comments, blank lines and a byte-order mark are skipped" {
  outline = Outline.read("\u{feff}# A design\r\nflourish a  # first\r\n\r\n\thold 1s\r\n")
  expect outline.sections == [
    Section {
      keyword: :flourish,
      heading: Line { number: 2, words: ["a"] },
      body: [Line { number: 4, words: ["hold", "1s"] }],
    },
  ]
}

test "a line that belongs nowhere is a mistake" {
  expect Outline.read(each("\nstep 1", "\n  steps 1", "steps 1\n  ticks 2")) fails Mistake {
    line: some(2),
    ..,
  }
}
