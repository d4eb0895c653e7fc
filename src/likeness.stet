// A rough guess at whether two questions are about the same thing, in English or French. It only
// makes suggestions, and a person always decides.
import text_search

const filler_text = """
  about after all and any are been before best but can could did does for from get had has have how
  into its many more most much not our out should some than that the their them then there these
  they this too use very want was were what when where which who why will with without would you your
  apres aux avant avec ces cette combien comment dans des doit donc elle est faire faut ils les leur
  mais mes mon nos notre nous par pas peut plus pour pourquoi quand que quel quelle qui quoi sans
  sont sur une vous
  """

const filler: List<Text> = filler_text.words().list().map(word => Text(word))

// Returns the words that say what a text is about, without their accents or their endings.
pub fn keywords(text: Str) -> Set<Text> {
  var found = Set<Text>()
  for word in letters_only(text_search.fold(text)).words() {
    if word.size >= 3 and not filler.has(word) { found.add(stem(word)) }
  }

  found
}

fn letters_only(folded: Str) -> Text {
  var letters = ""
  for letter in folded.replace("’", " ").chars {
    letters.push_char(if letter is ' '..='/' | ':'..='@' { ' ' } else { letter })
  }

  letters
}

// This is enough for "plants", "planted" and "planting" to meet.
fn stem(word: Str) -> Text {
  var rest = word
  for ending in ["s", "ing", "ed", "e"] {
    if rest.strip_suffix(ending) is some(shorter) and shorter.size >= 3 { rest = shorter }
  }

  rest
}

// Returns how many keywords two texts share, or 0 if that could well be chance. One is only enough
// when it's all that one of them says.
pub fn score(first: Set<Text>, second: Set<Text>) -> Int {
  shared = first.keys().count(word => second.has(word))
  if shared >= min(2, min(first.size, second.size)) { shared } else { 0 }
}
