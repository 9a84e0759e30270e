// The first screen, which lists every character.
import ../../src/characters
import ./layout { Shell }

view CharactersScreen() at "/" in Shell {
  live all = await Server.characters.list()

  <h1>"Characters"</h1>
  if @all.is_empty() { <p class="empty">"There are no characters yet."</p> }
  for listed in @all { <p>{listed.word.glyph}</p> }
}
