// The magazine's word list, which says which answers are forms of one word. Nothing is guessed from
// an ending: ÅRET counts as ÅR only if it's listed there. Every text here is already spelled.

pub type Lexicon {
  // Each listed form, and the word that it belongs to.
  pub readonly words: Map<Text, Text> = Map(),
  pub meanings: Map<Text, Text> = Map(),
}
  // There are no chains, so a form's word is never itself a form of something else.
  claim every _, word in @words { @words.get(word) == word }

// `form` can't go where it was asked to, since it's already listed under `word`.
pub data AlreadyListed { form: Text, word: Text }

pub fn Lexicon.new() -> Lexicon { Lexicon {} }

// Returns the word that `form` is counted as.
pub fn Lexicon.word_of(self, form: Str) -> Text {
  claim if @words.has(form) { @words.get(form) == result } else { result == form }

  @words.get(form) else form
}

// Whether both forms are listed, and under the same word.
pub spec fn Lexicon.joins(self, form: Str, other: Str) -> Bool {
  @words.has(form) and @words.get(form) == @words.get(other)
}

pub fn Lexicon.list(edit self, form: Str, word: Str) {
  claim if fails { identical(self, old self) } else { @words.get(form) == word }
  claim fails == [form, word].any(it => (old @words).get(it) is some(other) and other != word)

  // A listing never moves another form, and brings in no other.
  claim every other, its_word in old @words { @words.get(other) == its_word }
  claim every other, _ in @words { (old @words).has(other) or other == form or other == word }

  for listed in [form, word] {
    if @words.get(listed) is some(other) and other != word {
      fail AlreadyListed { form: listed, word: other }
    }
  }

  @words[word] = word
  @words[form] = word
}

// Returns `word` and then its other listed forms.
pub fn Lexicon.forms_of(self, word: Str) -> List<Text> {
  claim result.first() == word
  claim every form: Text {
    result.has(form) == (form == word or @words.get(form) == word)
  }

  var forms: List<Text> = [word]
  for form, its_word in @words {
    if its_word == word and form != word { forms.push(form) }
  }

  forms
}

pub fn Lexicon.meaning_of(self, word: Str) -> Text { @meanings.get(word) else "" }
