// The whole cast, and the writers' page for one character.
import calls
import icons { Icon }
import router
import widgets/dialog
import /share/story { Character }
import /src/cast
import /src/facts
import ../portrait { Portrait }
import ./character_forms { EditCharacterDialog, NewCharacterDialog }
import ./fact_forms { NewFactButton }
import ./fact_list { FactList }
import ./room { WritersRoom }

view CastScreen() at "/writers/cast" in WritersRoom {
  live characters = await Server.cast.list()
  var is_adding = false

  <title>"Cast"</title>
  <header>
    <hgroup>
      <h1>"Cast"</h1>
      <p>"Every name that someone goes by, disguises included."</p>
    </hgroup>
    <button class="primary" on.click={@is_adding = true}>
      <Icon name={icons.plus}/>"New character"
    </button>
  </header>
  if @characters.is_empty() { <p class="empty">"Nobody is in the cast yet."</p> }
  <ul class="cast">
    for character in @characters {
      <li>
        <a class="tile" href="/writers/cast/{character.id}">
          <Portrait look={character.look}/>{character.name}
        </a>
      </li>
    }
  </ul>
  if @is_adding { <NewCharacterDialog on.close={@is_adding = false}/> }
}

view CharacterScreen(id: Text) at "/writers/cast/{id}" in WritersRoom {
  live character = await Server.cast.one(id)
  live arc = await Server.facts.about(id)

  <CharacterHeader character={@character}/>
  <section>
    <header>
      <h2>"Their whole story"</h2>
      <NewFactButton character_id={id}/>
    </header>
    if @arc.is_empty() {
      <p class="empty">"No viewer can meet {@character.name} until there's a fact about them."</p>
    }
    <FactList listed={@arc} shows_episodes={true}/>
  </section>
}

view CharacterHeader(character: Character) {
  live decision = calls.deciding_on(character)
  var is_editing = false

  <title>{character.name}</title>
  <header class="with-portrait">
    <Portrait look={character.look}/>
    <h1>{character.name}</h1>
    <button class="ghost" on.click={@is_editing = true}>
      <Icon name={icons.pencil}/>"Edit character"
    </button>
    <button
      class="ghost"
      on.click={
        if await dialog.confirm(
          "Delete {character.name}?",
          accept: "Delete",
          is_destructive: true,
        ) {
          await Server.cast.delete(@decision.seen)
          router.replace("/writers/cast")
        }
      }
    >
      <Icon name={icons.trash}/>
      "Delete character"
    </button>
  </header>
  if @is_editing {
    <EditCharacterDialog character={character} on.close={@is_editing = false}/>
  }
}
