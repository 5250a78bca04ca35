// The names that a flow file gives to speeches, sides and groups.
import unicode

// Names hold no punctuation that the note codes use.
pub fn is_valid(name: Str) -> Bool {
  letters = unicode.nfc(name).char_list()
  letters.size > 0 and letters.all(c => unicode.is_letter(c) or c.is_digit() or c == '_')
}

pub fn has_letter(word: Str) -> Bool { word.char_list().any(c => unicode.is_letter(c)) }

// Two names are the same if their keys are, so 1ac is 1AC.
pub fn key(name: Str) -> Text { unicode.name_key(name) }

expect is_valid("1AC") and is_valid("Réplique_2")
expect not is_valid(each("", "1.AC", "a-b", "a,b", ">a", "^a", "a b", "a=b"))
expect key("1ac") == key("1AC") and key("1AC") != key("1AR")
