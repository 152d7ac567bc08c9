// The writers' list of episodes.
import /src/episodes
import ../layout { Field }
import ./room { WritersRoom }

view EpisodesScreen() at "/writers/episodes" in WritersRoom {
  live listed = await Server.episodes.list()

  <h1>"Episodes"</h1>
  <ul class="list">
    for episode in @listed { <li>{episode.title}</li> }
  </ul>
  <form on.submit={_ = await Server.episodes.add(form)}>
    <Field label="Title" name="title" required/>
    <Field label="Season" name="season" type="number" required/>
    <Field label="Number" name="number" type="number" required/>
    <button class="primary">"Add"</button>
  </form>
}
