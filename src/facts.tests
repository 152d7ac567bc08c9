// Which facts the server saves. fact_form.tests has the form, and threads.tests the writers' lists.
import server/scenarios
import ./account { signed_in }
import ./cast
import ./episodes
import ./helpers/writing { add_character, add_episode, add_fact, episode_edit }
import ./main { play }

with scenarios

test "a writer is told why a fact makes no sense" {
  play(() => {
    writer = signed_in("admin")
    (first, second) = (add_episode(writer, 1, "First"), add_episode(writer, 2, "Second"))
    (pip, comet) = (add_character(writer, "Pip"), add_character(writer, "Comet"))
    belief = add_fact(writer, second, pip, "Can't fly.")
    expect add_fact(writer, first, pip, "Flies.", disproves: [belief]) fails e
      and e.message.contains("an earlier belief")
    expect add_fact(writer, second, comet, "Flies.", disproves: [belief]) fails e
      and e.message.contains("the same character")
    expect add_fact(writer, first, pip, "Unmasked!", really_id: pip) fails e
      and e.message.contains("someone else")
    expect add_fact(writer, first, pip, "Unmasked!", really_id: "gone") fails e
      and e.message == "That character has been removed."
    expect add_fact(writer, "gone", pip, "Flies.") fails e
      and e.message == "That episode has been removed."
    expect writer.send(Server.facts.in_episode(first)).is_empty()
  })
}

test "nothing that a twist rests on can be deleted, or moved after it" {
  play(() => {
    writer = signed_in("admin")
    (first, second, third) =
      (add_episode(writer, 1, "A"), add_episode(writer, 2, "B"), add_episode(writer, 3, "C"))
    pip = add_character(writer, "Pip")
    _ = add_fact(writer, second, pip, "Flies.", disproves: [
      add_fact(writer, first, pip, "Can't fly."),
    ])
    belief = copy writer.send(Server.facts.in_episode(first))[0].fact

    expect writer.send(Server.facts.delete(Seen.of(belief))) fails e
      and e.message.contains("A later fact disproves")
    expect writer.send(Server.cast.delete(Seen.of(belief.about))) fails e
      and e.message.contains("Delete their facts")
    expect writer.send(Server.episodes.delete(Seen.of(belief.episode))) fails e
      and e.message.contains("still reveals")

    moving = Edit.of(belief.details(), FactDetails { ..belief.details(), episode_id: third })
    expect writer.send(Server.facts.update(belief.id, moving)) fails e
      and e.message.contains("has to come before")
    expect writer.send(episode_edit(belief.episode, number: 4)) fails e
      and e.message.contains("would put a belief after")
    expect writer.send(Server.facts.in_episode(first)).size == 1
  })
}
