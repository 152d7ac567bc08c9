// The dialogs that add a fact and edit one.
import editing { Draft }
import icons { Icon }
import /share/story { Fact, FactDetails }
import /src/facts
import ./asking
import ./fact_fields { FactFields }
import ./room { FormButtons, FormDialog, dialog_form }

// The form starts with the episode or the character whose page this is on.
pub view NewFactButton(episode_id: Text = "", character_id: Text? = none) {
  var is_open = false

  <button class="primary" on.click={@is_open = true}><Icon name={icons.plus}/>"New fact"</button>
  if @is_open {
    <NewFactDialog episode_id={episode_id} character_id={character_id} on.close={@is_open = false}/>
  }
}

view NewFactDialog(episode_id: Text, character_id: Text?, on.close) {
  var draft = Draft<FactDetails>.blank().preset((edit new) => {
    new.episode_id.set(episode_id)
    new.character_id.set(character_id)
  })

  <FormDialog class="fact-dialog" aria-label="Add a fact" on.close={on.close()}>
    <form
      id={dialog_form}
      edits={edit @draft}
      key={1}
      on.submit={
        _ = await Server.facts.add(form)
        on.close()
      }
    >
      <h2>"Add a fact"</h2>
      <FactFields draft={edit @draft} saved={none}/>
      <FormButtons submit="Add fact" on.cancel={on.close()}/>
    </form>
  </FormDialog>
}

pub view EditFactDialog(fact: Fact, on.close) {
  var draft = Draft.of(fact.details())

  <FormDialog class="fact-dialog" aria-label="Edit this fact" on.close={on.close()}>
    <form
      id={dialog_form}
      edits={edit @draft}
      key={fact.id}
      on.submit={
        await Server.facts.update(fact.id, form) catch refusal {
          if not await asking.overrules(refusal) { return }
          await Server.facts.update(fact.id, form, is_confirmed: true)
        }
        await on.close()
      }
    >
      <h2>"Edit this fact"</h2>
      <FactFields draft={edit @draft} saved={fact}/>
      <FormButtons submit="Save" on.cancel={on.close()}/>
    </form>
  </FormDialog>
}
