// Drafts that have been out, which viewers may have kept.
import test_tabs { css }
import server/scenarios { day, kill, move_clock, start }
import /share/story { FactDetails }
import ./account { joined, signed_in }
import ./facts
import ./helpers/shows { Show, loaded_show }
import ./helpers/viewing { card_of, watch }
import ./helpers/writing { add_episode, add_fact, decline, rewrite, set_premiere }
import ./main { play }
import ./sample_show { Part }

with scenarios

const secret = "Is the moon's son."

// Withdraws S1 E1, and returns the id of S3 E1, a draft with a secret.
fn withdraw_the_pilot(show: Show) -> Text {
  set_premiere(show.writer, show.episode(:blink), :unset)
  finale = add_episode(show.writer, 1, "Moonrise", season: 3, premiere: :unset)
  _ = add_fact(show.writer, finale, show.character(:rusty), secret)
  finale
}

test "the page asks before it moves a secret into a withdrawn episode, kept or not" with test_tabs {
  play(() => {
    (show, ann, is_kept) = (loaded_show(), joined("ann"), each(true, false))
    if is_kept { watch(ann, show, [:blink]) }
    tab = show.writer.open_tab("/writers/episodes/{withdraw_the_pilot(show)}")
    tab.click("Edit: {secret}")
    tab.type(
      "Revealed in",
      tab.texts(css("option")).first_where(it => it.contains("S1 E1")) else never,
    )
    tab.click("Save")
    if is_kept { expect card_of(ann, "Rusty") == ([], 1, 0) }

    expect tab.is_visible("Move this fact into a withdrawn episode?")
    decline(tab)
    expect tab.texts(css(".threads p")) == [secret]

    tab.click("Save")
    tab.click("Move it")
    expect tab.count(css("dialog")) == 0 and tab.count(css(".threads p")) == 0
    if is_kept {
      expect card_of(ann, "Rusty") == ([], 2, 0)
      screen = ann.open_tab("/episodes")
      expect screen.is_visible("1 of 10 episodes seen")
      expect not screen.screen().lower_ascii().contains("withdrawn")
    }
  })
}

test "a move out of a withdrawn episode asks first, unless it's into a draft" with test_tabs {
  play(() => {
    show = loaded_show()
    for part in [Part.blink, :parcel] { set_premiere(show.writer, show.episode(part), :unset) }
    _ = add_episode(show.writer, 1, "Moonrise", season: 3, premiere: :unset)
    tab = show.writer.open_tab("/writers/episodes/{show.episode(:blink)}")
    tab.click("Edit: Runs the town, and cuts a ribbon every single day.")
    tab.type("Revealed in", "S1 E2 (withdrawn) · Special Delivery")
    tab.click("Save")
    expect tab.is_visible("Move this fact into a withdrawn episode?")
    decline(tab)

    tab.type("Revealed in", "S1 E3 · Soup for a Stormy Day")
    tab.click("Save")
    expect tab.is_visible("Move this fact out of a draft?")
    decline(tab)
    expect tab.count(css(".threads > li")) == 5

    tab.type("Revealed in", "S3 E1 (draft) · Moonrise")
    tab.click("Save")
    expect tab.count(css("dialog")) == 0 and tab.count(css(".threads > li")) == 4
  })
}

test "the writers' room marks a withdrawn episode apart from a draft, also after a restart"
    with test_tabs {
  play(() => {
    show = loaded_show()
    finale = withdraw_the_pilot(show)
    kill()
    start([])
    tab = show.writer.open_tab("/writers/episodes")
    expect tab.texts(css("td .badge")) == ["Withdrawn", "Draft"]

    kept = "Viewers who checked this off before it was withdrawn may have kept it, and see whatever is saved in it."
    tab.visit("/writers/episodes/{finale}")
    expect tab.texts(css(".premiere span")) == ["Draft", "No premiere"] and not tab.is_visible(kept)
    tab.visit("/writers/episodes/{show.episode(:blink)}")
    expect tab.texts(css(".premiere span")) == ["Withdrawn", "No premiere"] and tab.is_visible(kept)
    tab.click("New fact")
    expect tab.texts(css("option")).filter(it => it.contains("("))
      == ["S1 E1 (withdrawn) · The Lighthouse Blinks", "S3 E1 (draft) · Moonrise"]
    tab.click("Cancel")

    tab.visit("/writers/preview?count=11")
    expect tab.is_visible("This includes a draft: S3 E1")
    expect tab.is_visible("This includes a withdrawn episode: S1 E1")

    tab.visit("/writers/orders")
    expect tab.texts(css(".lineups .badge"))
      == ["Withdrawn", "Draft", "Withdrawn", "Draft", "Withdrawn", "Draft"]
    tab.click("Air date of S1 E1 in Japan")
    expect tab.has_text(css("dialog"), "This is withdrawn")
      and not tab.has_text(css("dialog"), "draft")
  })
}

test "a postponed episode is only withdrawn once its premiere has passed, and until it's out again"
    with test_tabs {
  play(() => {
    show = loaded_show()
    writer = copy show.writer
    first = add_episode(writer, 1, "Moonrise", season: 3, premiere: :unset)
    second = add_episode(writer, 2, "Moonset", season: 3, premiere: :at(Clock.now() + day))
    set_premiere(writer, second, :at(Clock.now() + day * 8))
    expect marks(second) == ["Draft"]
    _ = add_fact(writer, first, show.character(:rusty), secret)
    move_unasked(show, first, second)

    move_clock(day * 9)
    set_premiere(writer, second, :at(Clock.now() + day))
    expect marks(second) == ["Withdrawn"]
    move_unasked(show, show.episode(:parcel), second)
    expect writer.send(Server.facts.in_episode(second)).map(it => it.fact.text)
      == [secret, "Builds kites out of whatever the tide brings in."]

    move_clock(day)
    expect marks(second).is_empty()
  })
}

fn marks(episode_id: Str) -> List<Text> {
  signed_in("admin").open_tab("/writers/episodes/{episode_id}").texts(css(".premiere .badge"))
}

// Moves an episode's first fact.
fn move_unasked(show: Show, from_id: Text, to_id: Text) {
  fact = copy show.writer.send(Server.facts.in_episode(from_id))[0].fact
  rewrite(show.writer, fact, FactDetails { ..fact.details(), episode_id: to_id })
}
