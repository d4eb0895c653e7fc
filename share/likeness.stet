// Whether two names are the same, and a rough guess at whether two questions are about the same
// thing, in English or French. The guess only makes suggestions, and a person always decides.
import text_search
import unicode

// Two names are the same if this is. People type them with and without their accents, and a page
// draws any run of spaces as one.
pub fn spelling(name: Str) -> Text {
  var drawn = ""
  for letter in name.chars {
    if unicode.is_default_ignorable(letter) { continue }
    drawn.push_char(if unicode.trim("{letter}").is_empty() { ' ' } else { letter })
  }

  text_search.fold(drawn).words().list().join(" ")
}

const filler_text = """
  about after all and any are been before best but can could did does for from get had has have how
  into its many more most much not our out should some than that the their them then there these
  they this too use very want was were what when where which who why will with without would you your
  apres aux avant avec ces cette combien comment dans des doit donc elle est faire faut ils les leur
  mais mes mon nos notre nous par pas peut plus pour pourquoi quand que quel quelle qui quoi sans
  sont sur une vous
  """

const filler: List<Text> = filler_text.words().list().map(word => Text(word))

// Returns the words that say what a text is about, without their accents or their endings.
pub fn keywords(text: Str) -> Set<Text> {
  var found = Set<Text>()
  for word in letters_only(text_search.fold(text)).words() {
    if word.size >= 3 and not filler.has(word) { found.add(stem(word)) }
  }

  found
}

fn letters_only(folded: Str) -> Text {
  var letters = ""
  for letter in folded.replace("’", " ").chars {
    letters.push_char(if letter is ' '..='/' | ':'..='@' { ' ' } else { letter })
  }

  letters
}

// This is enough for "plants", "planted" and "planting" to meet.
fn stem(word: Str) -> Text {
  var rest = word
  for ending in ["s", "ing", "ed", "e"] {
    if rest.strip_suffix(ending) is some(shorter) and shorter.size >= 3 { rest = shorter }
  }

  rest
}

// Returns how many keywords two texts share, or 0 if that could well be chance.
pub fn score(first: Set<Text>, second: Set<Text>) -> Int {
  // A search can be of any length, so this goes through the shorter one.
  shared = if first.size < second.size { count_in(first, second) } else { count_in(second, first) }
  if is_beyond_chance(shared, first, second) { shared } else { 0 }
}

fn count_in(words: Set<Text>, text: Set<Text>) -> Int { words.keys().count(word => text.has(word)) }

// One keyword is only enough when it's all that one of them says.
fn is_beyond_chance(shared: Int, first: Set<Text>, second: Set<Text>) -> Bool {
  shared >= 2 or (shared == 1 and min(first.size, second.size) == 1)
}

// Returns how many of the others each text has a score with. Scoring each pair would take seconds
// for a few thousand, so this looks up which texts have each keyword.
pub fn alike_counts(texts: [Set<Text>]) -> List<Int> {
  var places = Map<Text, List<Int>>()
  for i, text in texts {
    for word in text { places.get_or_insert(word, []).push(i) }
  }

  List.filled_by(texts.size, i => {
    var shared = List.filled(texts.size, 0)
    for word in texts[i] {
      for j in places[word] { shared[j] += 1 }
    }

    var count = 0
    for j, other in texts {
      if j != i and is_beyond_chance(shared[j], texts[i], other) { count += 1 }
    }

    count
  })
}
