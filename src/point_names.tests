// The points on a line need names that read differently.
import ./authoring { check_design }
import ./helpers/lines { line_named }

test "two points can't differ by just their spacing, or by something invisible" {
  twin: Text = each("Pole  7", "Pole\t7", "Pole\u{a0}7", "Pole\u{200b} 7", "\u{200b}Pole 7")
  expect check_design(line_named(["Pole 7", twin])) fails e
    and e.message.contains("a different name")
  check_design(line_named(["Pole 7", "Pole7", "Pole 17", "P0le 7", "Pôle 7", "Pole \u{ff17}"]))
}

// What a trainee can read in a name. No two words look the same, and each has several spellings.
type Word = pole | seven | seventeen | cafe | accented_cafe
type Words = List<Word> where 1 <= it.size <= 2

table spellings(word: Word) -> List<Text> {
  :pole          => ["Pole", "POLE", "Po\u{ad}le"]
  :seven         => ["7", "7\u{fe0e}"]
  :seventeen     => ["17", "1\u{200b}7", "1\u{feff}7"]
  :cafe          => ["cafe", "Ca\u{2060}fe"]
  :accented_cafe => ["café", "CAFE\u{301}", "cafe\u{200d}\u{301}"]
}

const spaces: List<Text> = [" ", "\t", "\n", "\u{a0}", "\u{2003}", "\u{202f}", "\u{3000}"]

const invisibles: List<Text> = [
  "",
  "\u{ad}",
  "\u{200b}",
  "\u{200c}",
  "\u{200d}",
  "\u{200e}",
  "\u{2060}",
  "\u{feff}",
]

// Returns one of the ways to type a name that reads as these words.
fn typed(words: [Word]) -> Text {
  var name = one_of(spaces + invisibles)
  for i, word in words {
    if i > 0 {
      name += one_of(spaces) + one_of(invisibles) + one_of(spaces + invisibles)
    }

    name += one_of(spellings(word)) + one_of(spaces + invisibles)
  }

  name
}

fn one_of(texts: [Text]) -> Text { texts[Random.below(texts.size)] }

type Names = List<Words> where 2 <= it.size <= 6

test "a line is refused just when two names read the same, however they're typed" (names: Names) {
  design = line_named(names.map(words => typed(words)))
  if Set.of(names).size == names.size {
    check_design(design)
  } else {
    expect check_design(design) fails e and e.message.contains("a different name")
  }
}
