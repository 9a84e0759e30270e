// A character and its meaning, as the list, a round and the agenda show them.
import ../../share/word { Word }
import ./glyph { Glyph }

// In a table, this makes the whole row a link to the character's screen.
pub view Headword(id: Str, word: Word) {
  <a class="row-link headword" href="/characters/{id}">
    <Glyph text={word.glyph}/>
    <span class="meaning">{word.meaning}</span>
  </a>
}
