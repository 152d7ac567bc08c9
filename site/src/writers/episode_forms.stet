// The dialogs that add an episode and edit one.
import editing { Draft }
import router
import /share/schedule { Premiere }
import /share/story { Episode, EpisodeDetails }
import /src/episodes
import ../layout { Field }
import ./asking
import ./room { FormButtons, FormDialog, dialog_form }
import ./times { TimeField }

const title_hint = "Every viewer sees its title once it's out, so keep secrets out of it."

pub view NewEpisodeDialog(season: Int, number: Int, on.close) {
  fn add(details: EpisodeDetails, moment: Moment?) {
    premiere: Premiere = if moment is some(time) { :at(time) } else { :unset }
    id = await Server.episodes.add(details, premiere: premiere) catch refusal {
      if not await asking.overrules(refusal) { return }
      await Server.episodes.add(details, premiere: premiere, is_confirmed: true)
    }

    router.push("/writers/episodes/{id}")
  }

  <FormDialog aria-label="Add an episode" on.close={on.close()}>
    <form
      id={dialog_form}
      on.submit={
        // allow(unchecked-edit): the form only suggests the next number.
        await add(form)
      }
    >
      <h2>"Add an episode"</h2>
      <Field label="Title" name="title" required autofocus autocomplete="off"/>
      <small class="muted">{title_hint}</small>
      <div class="pair">
        <Field label="Season" name="season" type="number" value="{season}" required/>
        <Field label="Number" name="number" type="number" value="{number}" required/>
      </div>
      <TimeField label="Premiere (leave blank to keep it a draft)" name="moment"/>
      <FormButtons submit="Add episode" on.cancel={on.close()}/>
    </form>
  </FormDialog>
}

pub view EditEpisodeDialog(episode: Episode, on.close) {
  var draft = Draft.of(episode.details())

  <FormDialog aria-label="Edit this episode" on.close={on.close()}>
    <form
      id={dialog_form}
      edits={edit @draft}
      key={episode.id}
      on.submit={
        await Server.episodes.update(episode.id, form)
        on.close()
      }
    >
      <h2>"Edit this episode"</h2>
      <Field label="Title" value={edit @draft.title} required autofocus/>
      <small class="muted">{title_hint}</small>
      <div class="pair">
        <Field label="Season" type="number" value={edit @draft.season} required/>
        <Field label="Number" type="number" value={edit @draft.number} required/>
      </div>
      <FormButtons submit="Save" on.cancel={on.close()}/>
    </form>
  </FormDialog>
}
