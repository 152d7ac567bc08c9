// The fields of a fact. `saved` is none for one that hasn't been saved yet.
import editing { Draft }
import text_search
import widgets/combobox { Option }
import /share/story { Character, Fact, FactDetails }
import /src/cast
import /src/episodes
import ./disproof_fields { DisproofFields }

pub view FactFields(edit draft: Draft<FactDetails>, saved: read Fact?) {
  live loaded_episodes = Server.episodes.list()
  live loaded_cast = Server.cast.list()

  rows = @loaded_episodes else return
  characters = @loaded_cast else return

  <div class="columns fact-subject">
    <CharacterField label="About" value={edit @draft.character_id} characters={characters}/>
    <label>
      "Revealed in"
      <select value={edit @draft.episode_id} required>
        <option value="">"Choose an episode"</option>
        for row in rows key row.id {
          <option value={row.id}>
            "{row.code}{if row.stage is :out { "" } else { " ({row.stage.name})" }} · {row.title}"
          </option>
        }
      </select>
    </label>
  </div>
  <div>
    <label>"What we learn" <textarea value={edit @draft.text} required></textarea></label>
    <small class="muted">"Write it for someone who has seen only this episode."</small>
  </div>
  <div>
    <CharacterField label="Unmasked as" value={edit @draft.really_id} characters={characters}/>
    <small class="muted">
      "Leave this blank unless the fact shows that two characters are one."
    </small>
  </div>
  <DisproofFields
    ticks={edit @draft.disproves}
    about_id={chosen_id(@draft.character_id)}
    face_id={@draft.really_id.value() else none}
    episode_id={@draft.episode_id.text()}
    saved={saved}
    story_order={rows.map(row => row.id)}
  />
}

view CharacterField(label: Str, edit value: Draft<Text?>, characters: List<Character>) {
  var typed = ""
  live options = characters.map(it => Option { value: it.id, label: it.name })

  <div>
    <label>
      {label}
      <combobox.SelectField
        value={edit @value}
        options={@options.filter(it => text_search.contains(it.label, @typed))}
        saved={@options.first_where(it => it.value == chosen_id(@value))}
        aria-label={label}
        placeholder="Type a name"
        on.search={@typed = value}
      />
    </label>
  </div>
}

fn chosen_id(part: Draft<Text?>) -> Text { (part.value() else none) else "" }
