// Finds notes that probably say the same thing.
import unicode
import ./essay { Essay, NoteId, Piece }

pub data Duplicate { note: NoteId, original: NoteId }

// Two citations of one book differ only in a page or a year, so numbers have to match exactly. Each
// series of them has an id, since it's part of every key and may be long.
type Profile { note: NoteId, words: Set<Text>, numbers_id: Size }

// These mean "the work cited just before", so two notes that begin so aren't the same note.
const back_references: List<Text> = ["ibid", "ibidem", "id", "idem"]

fn words_of(text: [Piece]) -> List<Text> {
  plain = text
    .map(piece => match piece {
      :text(part) => part[..]
      :reference(_) => " "
      :mention(_) => ""
    })
    .join("")
  key = unicode.name_key(plain)
  parts =
    unicode.split_where(key, char => char.is_space() or unicode.is_punctuation_or_symbol(char))
  parts.filter(part => not part.is_empty()).map(part => "{part}")
}

// The notes that could be duplicates, in the sources' order.
fn profiles(joined: Essay) -> List<Profile> {
  wordings = joined.notes.map(note => words_of(note.text))
  var first_with = Map<List<Text>, NoteId>(), found = List<Profile>()
  var numbers_ids = Map<Text, Size>()
  for id, wording in wordings { _ = first_with.get_or_insert(wording, id) }
  for id, wording in wordings {
    if wording.is_empty() or back_references.has(wording[0]) { continue }

    // A cited note counts as one word, so that `See [^a]` and `See [^b]` differ.
    var words = Set.of(wording)
    for cited in essay.cited_notes(joined.notes[id].text) {
      words.add("^{first_with[wordings[cited]]}")
    }

    numbers = wording.filter(word => word.chars.any(char => unicode.is_digit(char))).join(" ")
    found.push(Profile { note: id, words, numbers_id: numbers_ids.get_or_insert(numbers, id) })
  }

  found.sort_by(profile => {
    location = joined.notes[profile.note].location
    (location.file, location.line_number)
  })

  found
}

// Four words in five.
fn words_to_share(word_count: Int) -> Int { (word_count * 4).ceil_div(5) }

fn are_alike(a: Profile, b: Profile) -> Bool {
  a.numbers_id == b.numbers_id
    and a.words.count(word => b.words.has(word)) >= words_to_share(max(a.words.size, b.words.size))
}

// One more of a note's words than it may fail to share, rarest first. Two notes that are alike both
// have their rarest shared word among these, so there's no need to compare every pair.
fn key_words(profile: Profile, frequencies: Map<Text, Int>) -> List<Text> {
  var words = profile.words.keys()
  words.sort_by(word => (frequencies[word], word[..]))
  words.truncate(words.size - words_to_share(words.size) + 1)
  words
}

// Pairs each note with the first earlier one that's alike, and isn't a duplicate itself.
pub fn find(joined: Essay) -> List<Duplicate> {
  all = profiles(joined)
  var frequencies = Map<Text, Int>()
  for profile in all {
    for word in profile.words { frequencies.increment(word) }
  }

  var originals = Map<Text, List<Size>>(), found = List<Duplicate>()
  for index, profile in all {
    keys = key_words(profile, frequencies).map(word => "{word} {profile.numbers_id}")
    matches = keys.filter_map(key => {
      candidates = try originals.get(key)
      candidates[try candidates.find_where(other => are_alike(profile, all[other]))]
    })

    if matches.min() is some(first) {
      found.push(Duplicate { note: profile.note, original: all[first].note })
    } else {
      for key in keys { originals.get_or_insert(key, []).push(index) }
    }
  }

  found
}
