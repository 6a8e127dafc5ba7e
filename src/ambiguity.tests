test find_ambiguous {
  []                                 => none
  [""]                               => ""
  ["a", "b"]                         => none
  ["a", "a"]                         => "a"
  ["a", "b", "ab"]                   => "ab"
  ["ab", "c", "a", "bc"]             => "abc"
  ["–", "é", "–é"]                   => "–é"

  // One reading can stay ahead for ever.
  ["a", "ab", "bb"]                  => none

  // The lead changes hands three times.
  ["a", "ab", "bc", "cd", "de", "e"] => "abcde"
}

// Counts the ways to cut the text into pieces, by trying them all.
fn reading_count(text: Str, pieces: [Text]) -> Int {
  if text.is_empty() { return 1 }
  pieces.sum(piece => reading_count(text.strip_prefix(piece) else return 0, pieces))
}

// Every text of a's and b's, from one letter up to this many.
fn texts_up_to(size: Int) -> List<Text> {
  var all = List<Text>(), longest: List<Text> = [""]
  for _ in 0..size {
    longest = longest.flat_map(text => [text + "a", text + "b"].list())
    all += longest
  }

  all
}

test "any three short pieces are called ambiguous just if some text has two readings" {
  short = texts_up_to(3)
  texts = texts_up_to(8)
  for i, first in short {
    for j, second in short[..=i] {
      for third in short[..=j] {
        pieces: List<Text> = [first, second, third]
        if find_ambiguous(pieces) is some(text) {
          expect reading_count(text, pieces) >= 2
        } else {
          expect texts.all(text => reading_count(text, pieces) <= 1)
        }
      }
    }
  }
}
