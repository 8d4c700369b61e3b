// Says when two names of projects or of places are the same, and how names are ordered.
import text_search
import unicode

// Names that differ only in case or spacing have the same key.
pub fn name_key(name: Str) -> Text { unicode.name_key(unicode.words(name).join(" ")) }

// Names that differ only in accents, case or spacing have the same key.
pub fn unaccented_key(name: Str) -> Text {
  apart = unicode.nfd(name_key(name))
  unicode.split_where(apart, character => unicode.category(character) is :nonspacing_mark).join("")
}

// Names are in order of their letters, and accents only break ties.
pub spec fn rank_of(name: Str) -> (Text, Text) {
  (text_search.fold(name_key(name)), name_key(name))
}

// Sorts Área before Zona. Accents only decide between names that are otherwise the same.
pub fn alphabetical(name: Str) -> (Text, Text) {
  claim result == rank_of(name)

  key = name_key(name)
  (text_search.fold(key), key)
}
