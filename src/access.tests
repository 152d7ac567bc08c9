import calls { Edit, Seen }
import server/access_test { Customer }
import server/scenarios { TestClient, anonymous }
import server/two_worlds
import /share/schedule { AirDate, Premiere }
import /share/story { FactDetails }
import ./account { joined, signed_in }
import ./checklist
import ./episodes
import ./facts
import ./guide
import ./helpers/writing { add_character, add_episode, add_fact, episode_edit, set_premiere }
import ./main { play }
import ./orders
import ./people { invited }
import ./premieres
import ./reset
import ./sample

// This fails if a user can see or change what's another's, or use what's above their role. It finds
// each export by itself.
test "each route keeps users apart" with scenarios {
  set_time_limit(5m)
  access_test.run(play, set_up_users, [
    :shared("/_calls/account/join"),
    :shared("/_calls/reset/*"),

    // Everyone has the same episodes and airing orders to choose from.
    :shared_reply("/_calls/checklist/mine"),
    :shared_input("/_calls/checklist/choose_order", "order_id"),
    :shared_input("/_calls/checklist/set_seen", "episode_id"),
    :shared_input("/_calls/checklist/set_all_seen", "episode_ids"),
    :shared_input("/_calls/checklist/catch_up", "episode_ids"),
  ])
}

test "only an admin can tell what a viewer's email address is" with scenarios {
  set_time_limit(5m)
  two_worlds.run(play, worlds => {
    (admin, (bo, _), (wren, _)) = (signed_in("admin"), invited("bo"), invited("wren", :writer))
    _ = worlds.secretly_either(
      owner: admin,
      outsiders: [bo, wren, anonymous()],
      () => admin.post_call(Server.people.invite("Ann", "ann@example.com", :viewer)),
      () => admin.post_call(Server.people.invite("Ann", "amy@example.com", :viewer)),
    )

    try_the_rest([bo, wren, anonymous()])
  })
}

// Each of these plays a scene with a secret and without it, and fails if any route then sends an
// outsider something different.
test "a viewer can't tell that an episode they haven't seen has a twist" with scenarios {
  set_time_limit(5m)
  checking_off: [Str] = [
    "POST /_calls/checklist/set_seen",
    "POST /_calls/checklist/set_all_seen",
    "POST /_calls/checklist/catch_up",
  ]
  two_worlds.run(play, worlds => {
    (writer, ann) = (signed_in("admin"), joined("ann"))
    (seen, unseen) = (add_episode(writer, 1, "First"), add_episode(writer, 2, "Second"))
    (pip, comet) = (add_character(writer, "Pip"), add_character(writer, "Comet"))
    belief = add_fact(writer, seen, comet, "Lives on the moon.")
    ann.send(Server.checklist.set_seen(seen, true))
    twist = FactDetails {
      episode_id: unseen,
      character_id: comet,
      text: "helmet",
      really_id: pip,
      disproves: [belief],
    }

    _ = worlds.secretly(
      owner: writer,
      outsiders: [ann, anonymous()],
      () => writer.post_call(Server.facts.add(twist)),
    )

    _ = add_fact(writer, seen, pip, "Delivers the mail.")
    for typed in ["", "helmet", "pip comet"] { _ = ann.send(Server.guide.search(typed)) }
    try_the_rest([ann, anonymous()])
  }, except: checking_off)
}

test "a viewer can't tell that a draft exists, whatever they send" with scenarios {
  set_time_limit(5m)
  two_worlds.run(play, worlds => {
    (writer, ann) = (signed_in("admin"), joined("ann"))
    (first, third) = (add_episode(writer, 1, "First"), add_episode(writer, 3, "Third"))
    _ = add_fact(writer, first, add_character(writer, "Pip"), "Delivers the mail.")
    draft = writer.send(Server.episodes.one(add_episode(writer, 2, "Second", premiere: :unset)))
    writer.send(Server.orders.add("Peru"))
    peru = copy writer.send(Server.orders.list())[0].order.id
    writer.send(Server.orders.move(peru, first, none))
    unscheduling = Edit.of(AirDate.with_premiere, AirDate.not_scheduled)
    _ = writer.send(Server.orders.set_air_date(peru, draft.id, [third], unscheduling))
    ann.send(Server.checklist.choose_order(peru))
    _ = worlds.secretly(
      owner: writer,
      outsiders: [ann, anonymous()],
      () => writer.post_call(Server.episodes.delete(Seen.of(draft))),
    )

    _ = ann.post_call(Server.checklist.catch_up([first, draft.id]))
    _ = ann.post_call(Server.checklist.set_seen(draft.id, true))
    _ = ann.send(Server.checklist.catch_up([first, third]))
    releasing = Server.premieres.set(
      draft.id,
      Edit.of(Premiere.unset, Premiere.already_out),
      is_confirmed: true,
    )
    for outsider in [ann, anonymous()] { _ = outsider.post_call(releasing) }
    try_the_rest([ann, anonymous()])
  })
}

test "nobody else can tell what a viewer has seen or kept, not even an admin" with scenarios {
  set_time_limit(5m)
  two_worlds.run(play, worlds => {
    (admin, ann, bo) = (signed_in("admin"), joined("ann"), joined("bo"))
    episode_id = add_episode(admin, 1, "First")
    _ = add_fact(admin, episode_id, add_character(admin, "Pip"), "Delivers the mail.")
    (withdrawn_id, deleted_id) = (add_episode(admin, 2, "Second"), add_episode(admin, 3, "Third"))
    _ = add_fact(admin, withdrawn_id, add_character(admin, "Rusty"), "Is the moon's son.")
    _ = worlds.secretly(
      owner: ann,
      outsiders: [admin, bo, anonymous()],
      () => ann.post_call(
        Server.checklist.set_all_seen([episode_id, withdrawn_id, deleted_id], true)
      ),
    )

    for id in [withdrawn_id, deleted_id] { set_premiere(admin, id, :unset) }
    admin.send(Server.orders.add("Peru"))
    peru = copy admin.send(Server.orders.list())[0].order.id
    unscheduling = Edit.of(AirDate.with_premiere, AirDate.not_scheduled)
    deleted = admin.send(Server.episodes.one(deleted_id))
    kept = copy admin.send(Server.facts.in_episode(withdrawn_id))[0].fact
    moving = Edit.of(kept.details(), FactDetails { ..kept.details(), episode_id: deleted_id })
    for outsider in [admin, bo] {
      _ = outsider.post_call(Server.premieres.of(withdrawn_id))
      _ = outsider.post_call(Server.facts.update(kept.id, moving))
      _ = outsider.post_call(episode_edit(kept.episode, title: "Moon"))
      _ = outsider.post_call(Server.orders.set_air_date(peru, withdrawn_id, [], unscheduling))
      _ = outsider.post_call(Server.episodes.delete(Seen.of(deleted)))
    }

    try_the_rest([admin, bo])
  })
}

// Makes the calls that two_worlds finds no arguments for.
fn try_the_rest(outsiders: [TestClient]) {
  _ = invited("cy")  // A visitor then sets a password, with a real link.
  for outsider in outsiders {
    _ = outsider.post_call(Server.sample.load())
    _ = outsider.post_call(Server.reset.set_password("a-guess", "a-password"))
  }
}

// This is called for each of two users, on one server. If the test can't make an export work, it
// prints a line to add here, and a release waits for that.
fn set_up_users(name: Str) -> Customer {
  (user, signed_out, admin) = (joined(name), joined("old-{name}"), signed_in("admin"))
  expect signed_out.post("/_calls/sign_out", "").status() == 204
  ((writer, _), (leaver, leaver_id)) =
    (invited("writer-{name}", :writer), invited("left-{name}", :writer))

  // Each has seen an episode that the other hasn't, so the other mustn't be shown its facts.
  episode_id = add_episode(admin, name.size, "An episode")
  character_id = add_character(admin, "Friend of {name}")
  _ = add_fact(admin, episode_id, character_id, "Is known only to {name}.")
  user.send(Server.checklist.set_seen(episode_id, true))
  _ = user.send(Server.guide.entry(character_id))

  // The test can't find arguments that work for these by itself.
  later_id = add_episode(admin, name.size, "A later episode", season: 2)
  _ = add_fact(
    admin,
    later_id,
    add_character(admin, "Mask of {name}"),
    "Unmasked!",
    really_id: character_id,
  )
  admin.send(Server.orders.add("Order of {name}"))
  order_id = copy admin.send(Server.orders.list())[0].order.id
  admin.send(Server.orders.move(order_id, later_id, episode_id))
  unscheduling = Edit.of(AirDate.with_premiere, AirDate.not_scheduled)
  _ = admin.send(Server.orders.set_air_date(order_id, later_id, [], unscheduling))
  user.send(Server.checklist.choose_order(order_id))

  Customer {
    people: [user],
    staff: [copy admin, copy writer],  // They may see every user's data.
    staff_only: [
      "people", "episodes", "cast", "facts", "orders", "premieres", "preview", "sample",
    ].map(file => "/_calls/{file}/*"),
    refused: [(signed_out, "/_calls/account/me"), (writer, "/_calls/people/*")],
    leavers: [(leaver, admin.new_call(Server.people.set_disabled(leaver_id, true)))],
  }
}
