// The words that the made-up magazine draws on. A line of words.txt has a word and its other forms,
// its meaning, its clues and perhaps a picture that can stand for it.
import ../lexicon { Lexicon }

const listing: Str = embed "words.txt"

pub data Word { forms: List<Text>, meaning: Text, clues: List<Text>, picture: Text }

pub fn Word.name(self) -> Str { @forms[0] }

pub fn words() -> List<Word> { listing.lines().map(line => read_word(line)) }

fn read_word(line: Str) -> Word {
  cells = line.split_text(" | ").list()
  Word {
    forms: cells[0].words().list().map(form => Text(form)),
    meaning: cells[1],
    clues: cells[2].split_text("; ").list().map(clue => Text(clue)),
    picture: cells.get(3) else "",
  }
}

pub fn lexicon_of(listed: [Word]) -> Lexicon {
  var lexicon = Lexicon()
  for word in listed {
    lexicon.meanings[word.name()] = word.meaning
    for form in word.forms {
      lexicon.list(form, word.name()) catch _ { panic("{form} is in words.txt twice") }
    }
  }

  lexicon
}
