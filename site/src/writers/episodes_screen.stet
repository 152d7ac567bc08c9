// The writers' list of episodes.
import /src/account
import /src/episodes
import ../layout { Field, Layout }

view Home() at "/" in Layout {
  live me = await Server.account.me()

  <h1>"Hello, {@me.name}"</h1>
  if @me.is_writer { <a href="/writers/episodes">"Writers' room"</a> }
  <button on.click={Server.sign_out("/")}>"Sign out"</button>
}

view EpisodesScreen() at "/writers/episodes" in Layout {
  live listed = await Server.episodes.list()

  <h1>"Episodes"</h1>
  <ul class="list">
    for episode in @listed { <li>{episode.title}</li> }
  </ul>
  <form on.submit={_ = await Server.episodes.add(form)}>
    <Field label="Title" name="title" required/>
    <Field label="Season" name="season" type="number" required/>
    <Field label="Number" name="number" type="number" required/>
    <button class="primary">"Add"</button>
  </form>
}
