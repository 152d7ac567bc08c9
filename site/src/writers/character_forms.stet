// The dialogs that add a character and edit one.
import editing { Draft }
import /share/look { Accessory, Color, Creature, plain_look }
import /share/story { Character, CharacterDetails }
import /src/cast
import ../layout { Field }
import ../portrait { Portrait }
import ./room { FormButtons, FormDialog, dialog_form }

pub view NewCharacterDialog(on.close) {
  var draft = Draft<CharacterDetails>.blank()

  <FormDialog aria-label="Add a character" on.close={on.close()}>
    <form
      id={dialog_form}
      edits={edit @draft}
      key={1}
      on.submit={
        _ = await Server.cast.add(form)
        on.close()
      }
    >
      <h2>"Add a character"</h2>
      <CharacterFields draft={edit @draft}/>
      <FormButtons submit="Add character" on.cancel={on.close()}/>
    </form>
  </FormDialog>
}

pub view EditCharacterDialog(character: Character, on.close) {
  var draft = Draft.of(character.details())

  <FormDialog aria-label="Edit this character" on.close={on.close()}>
    <form
      id={dialog_form}
      edits={edit @draft}
      key={character.id}
      on.submit={
        await Server.cast.update(character.id, form)
        on.close()
      }
    >
      <h2>"Edit this character"</h2>
      <CharacterFields draft={edit @draft}/>
      <FormButtons submit="Save" on.cancel={on.close()}/>
    </form>
  </FormDialog>
}

view CharacterFields(edit draft: Draft<CharacterDetails>) {
  <div class="mirror"><Portrait look={@draft.look.value() else plain_look}/></div>
  <Field label="Name" value={edit @draft.name} required autofocus autocomplete="off"/>
  <div class="columns look-choices">
    <label>
      "Creature"
      <select value={edit @draft.look.creature}>
        for choice in Creature.all { <option value={choice.name}>{choice.name}</option> }
      </select>
    </label>
    <label>
      "Color"
      <select value={edit @draft.look.color}>
        for choice in Color.all { <option value={choice.name}>{choice.name}</option> }
      </select>
    </label>
    <label>
      "Wearing"
      <select value={edit @draft.look.accessory}>
        for choice in Accessory.all { <option value={choice.name}>{choice.name}</option> }
      </select>
    </label>
  </div>
  <small class="muted">
    "Viewers see this name and face from the first fact that they learn. Add a disguise as a character of its own, with a face that gives nothing away."
  </small>
}
