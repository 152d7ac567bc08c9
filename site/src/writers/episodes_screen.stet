// The writers' list of episodes.
import icons { Icon }
import extra/data_table { DataTable }
import /src/episodes
import /src/sample
import ./episode_forms { NewEpisodeDialog }
import ./room { WritersRoom }
import ./stage_badge { StageBadge }
import ./times { premiere_text }

view EpisodesScreen() at "/writers/episodes" in WritersRoom {
  live rows = await Server.episodes.list()
  live columns = [
    data_table.column("position", "Episode", width: 120, also_shows: ["code"]),
    data_table.column("title", "Title"),
    data_table.column("premiere", "Premiere", sortable: false, searchable: false),
    data_table.column("facts", "Facts"),
    data_table.column("twists", "Twists"),
    data_table.column("unmaskings", "Unmaskings"),
  ]
  live table = data_table.table(@rows, row => row.id, @columns, default_sort: "position")
  var is_adding = false

  <title>"Episodes"</title>
  <header>
    <hgroup>
      <h1>"Episodes"</h1>
      <p>"Open one to write down what it reveals."</p>
    </hgroup>
    <button class="primary" on.click={@is_adding = true}>
      <Icon name={icons.plus}/>"New episode"
    </button>
  </header>
  if @rows.is_empty() {
    <div class="empty">
      <h2>"Once upon a time…"</h2>
      <p>"Add your first episode to begin the story, or try things out on a made-up cartoon."</p>
      <button on.click={await Server.sample.load()}>"Load a sample show"</button>
      <small>"Viewers will see the sample too, until you delete it piece by piece."</small>
    </div>
  } else {
    <DataTable table={@table} label="All episodes">
      view cell(row, field) {
        match field {
          "position" => <span class="episode-code">{row.code}</span>
          "title" => <a class="row-link" href="/writers/episodes/{row.id}">{row.title}</a>
          "premiere" => <span>
            if row.stage is not :out { <StageBadge stage={row.stage}/>" " }
            {premiere_text(row.premiere)}
          </span>
          else => "{@table.cell_text(row, field)}"
        }
      }
    </DataTable>
  }
  if @is_adding {
    latest = @rows.last()
    <NewEpisodeDialog
      season={latest?.season else 1}
      number={(latest?.number else 0) + 1}
      on.close={@is_adding = false}
    />
  }
}
