// Finding what a name in a CSV file means. A spreadsheet hides doubled and non-breaking spaces, so
// those make no difference, unless two known names differ by nothing else.
import unicode

// Each Map gives a position in `names`.
pub type KnownNames {
  pub readonly names: List<Text> = [],
  by_name: Map<Text, Size> = Map(),
  by_words: Map<List<Text>, Size> = Map(),
}

pub fn KnownNames.new(names: [Text]) -> KnownNames {
  var known = KnownNames {}
  for name in names { known.add(name) }
  known
}

fn KnownNames.add(edit self, name: Str) {
  _ = @by_name.get_or_insert(unicode.name_key(name), @names.size)
  _ = @by_words.get_or_insert(word_keys(name), @names.size)
  @names.push(name)
}

fn word_keys(name: Str) -> List<Text> { unicode.words(name).map(word => unicode.name_key(word)) }

// The position of the name that has the same spaces, or else of the first that has the same words.
pub fn KnownNames.find(self, name: Str) -> Size? {
  @by_name.get(unicode.name_key(name)) else try @by_words.get(word_keys(name))
}

pub fn KnownNames.find_or_add(edit self, name: Str) -> Size {
  if @find(name) is some(position) { return position }
  @add(name)
  @names.size - 1
}

// The words of `name`, with the spaces that `known` has round those same words.
pub fn spaced_like(name: Str, known: Str) -> Text {
  words = unicode.words(name)
  var respaced = "", rest: Str = known
  for i, word in unicode.words(known) {
    (gap, after) = rest.cut_text(word)
    respaced.add("{gap}{words[i]}")
    rest = after else panic("the word came from this text")
  }

  respaced + rest
}

expect spaced_like("a  A b", " A a\u{a0}B ") == " a A\u{a0}b "
