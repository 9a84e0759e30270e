// The first screen, which lists every character.
import ../../src/characters
import ./layout { Layout }

view CharactersScreen() at "/" in Layout {
  live all = await Server.characters.list()

  <h1>"Characters"</h1>
  <button on.click={Server.sign_out("/")}>"Sign out"</button>
  if @all.is_empty() { <p class="empty">"There are no characters yet."</p> }
  for listed in @all { <p>{listed.word.glyph}</p> }
}
