// Lets a search find a character by any of its forms, such as U+6A02 for one listed as U+F914.
//
// The table does the searching, and only compares text. So each row is handed those words of the
// search that look like its character, in a field that's searched and never drawn.
import unicode
import ../../share/look { look_of }

// A word of the search that could be a character.
pub data SoughtForm { typed: Text, look: Text }

pub fn sought_forms(search: Str) -> List<SoughtForm> {
  words = unicode.words(search).filter(word => not word.is_ascii())
  words.map(word => SoughtForm { typed: word, look: look_of(word) })
}

// Those that are forms of this character, as they were typed.
pub fn matching_forms(sought: [SoughtForm], glyph: Str) -> Text {
  sought.filter(form => form.look == look_of(glyph)).map(form => form.typed).join(" ")
}
