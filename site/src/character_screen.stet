// One character, with all that the viewer may see and do about it.
import icons { Icon }
import router
import widgets/dialog
import ../../src/characters { Dossier }
import ./character_forms { SourcesDialog }
import ./glyph { Glyph }
import ./layout { Shell }

view CharacterScreen(id: Text) at "/characters/{id}" in Shell {
  live dossier = await Server.characters.one(id)

  <title>"{@dossier.word.glyph} {@dossier.word.meaning}"</title>
  <header class="masthead">
    <Glyph text={@dossier.word.glyph} is_large={true}/>
    <hgroup>
      <p class="eyebrow">{@dossier.word.period.label}</p>
      <h1>{@dossier.word.meaning}</h1>
      <p class="prose">{@dossier.sources}</p>
    </hgroup>
    <div class="row">
      if @dossier.may_keep { <KeeperButtons dossier={@dossier}/> }
    </div>
  </header>
}

view KeeperButtons(dossier: Dossier) {
  var is_editing = false

  action remove() {
    skip if running

    if await dialog.confirm(
      "Remove {dossier.word.glyph} from the list?",
      accept: "Remove it",
      is_destructive: true,
    ) {
      await Server.characters.remove(dossier.id)
      router.push("/")
    }
  }

  if dossier.may_remove {
    <button class="ghost" on.click={remove()}><Icon name={icons.trash}/>"Remove"</button>
  }
  <button class="ghost" on.click={@is_editing = true}>
    <Icon name={icons.pencil}/>"Edit sources"
  </button>
  if @is_editing {
    <SourcesDialog dossier={dossier} on.close={@is_editing = false}/>
  }
}
