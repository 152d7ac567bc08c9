// Scenes run the real main on a simulated network, disk and clock. Those in this file are about
// what happens between people, and when things go wrong.
import calls { Edit, Seen }
import tasks
import test_tabs { css }
import server/scenarios { kill, start, wait }
import /share/schedule { Premiere }
import /share/story { FactDetails, OrderDetails }
import ./account { joined, signed_in }
import ./cast
import ./checklist
import ./facts
import ./guide
import ./helpers/shows { loaded_show }
import ./helpers/viewing { watch }
import ./helpers/writing { add_character, add_episode, add_fact }
import ./orders
import ./people { invited }
import ./premieres
import ./sample_show { Beat, Part, airings, beats }

// Starts the server and runs a scene.
pub fn play(scene: fn()) {
  settings: [Str] = [
    "ADMIN_EMAIL=admin@example.com",
    "ADMIN_PASSWORD=a-password",
    "SMTP={scenarios.mail_relay_address("smtp")}",
    "MAIL_FROM=app@example.com",
    "SITE_URL=https://app.example",
  ]

  scenarios.run(main, settings: settings, scene)
}

fn disproves(twist: Beat, belief: Beat) -> Bool {
  are_unmaskings =
    twist.who == belief.who and twist.really is not none and belief.really is not none
  twist.disproves.has(belief.label)
    or (are_unmaskings and twist.really != belief.really and Int(belief.part) < Int(twist.part))
}

// The expected answers come from the sample's own list, by way of no code of the server's.
test "at each step of each airing order, a viewer's facts are those seen and not disproved"
    with scenarios {
  set_time_limit(2m)
  orders = airings.map(it => it.1) + [Part.all.reversed(), [:ladder, :kites]]
  parts = orders[each(0..orders.size)]
  play(() => {
    (show, ann) = (loaded_show(), joined("ann"))
    for i, part in parts {
      watch(ann, show, [part])
      seen = beats.filter(it => parts[..i + 1].has(it.part))
      standing = seen.filter(it => not seen.any(other => disproves(other, it)))
      entries =
        ann.send(Server.guide.search("")).map(it => ann.send(Server.guide.entry(it.lead.id)))
      shown = entries.flat_map(entry => entry.known.facts.map(it => it.text))
      expect shown.sorted() == standing.map(it => it.text).sorted()
    }
  })
}

test "writers who add facts at once, and devices that check off at once, lose nothing"
    with scenarios {
  set_time_limit(2m)
  play(() => {
    (admin, (wren, _), ann) = (signed_in("admin"), invited("wren", :writer), joined("ann"))
    ids = [1, 2].map(number => add_episode(admin, number, "Part {number}"))
    pip = add_character(admin, "Pip")
    simulate(only: [], () => {
      _ = tasks.map_index(4, i => match i {
        0 => { _ = add_fact(admin, ids[0], pip, "Is six.") }
        1 => { _ = add_fact(wren, ids[0], pip, "Is shy.") }
        else => ann.send(Server.checklist.set_seen(ids[i - 2], true))
      })
    })

    expect ann.send(Server.guide.entry(pip)).known.facts.size == 2
    expect ann.send(Server.checklist.mine()).items.all(it => it.is_seen)
  })
}

test "if one writer deletes a belief while another disproves it, just one succeeds" with scenarios {
  set_time_limit(2m)
  play(() => {
    (admin, (wren, _)) = (signed_in("admin"), invited("wren", :writer))
    (episode_id, pip) = (add_episode(admin, 1, "Pilot"), add_character(admin, "Pip"))
    _ = add_fact(admin, episode_id, pip, "Is six.")
    belief = copy admin.send(Server.facts.about(pip))[0].fact
    twist = FactDetails { episode_id, character_id: pip, text: "Is ten.", disproves: [belief.id] }
    simulate(only: [], () => {
      replies = tasks.map_index(2, i => {
        if i == 0 {
          admin.post_call(Server.facts.delete(Seen.of(belief)))
        } else {
          wren.post_call(Server.facts.add(twist))
        }
      })

      expect replies.map(it => it.status()).sorted() == [200, 400]
    })
  })
}

test "if two writers give two orders one name at once, just one succeeds" with scenarios {
  set_time_limit(2m)
  play(() => {
    (admin, (wren, _)) = (signed_in("admin"), invited("wren", :writer))
    admin.send(Server.orders.add("Brazil"))
    brazil = copy admin.send(Server.orders.list())[0].order
    renaming = Edit.of(brazil.details(), OrderDetails { name: "japan" })
    simulate(only: [], () => {
      replies = tasks.map_index(2, i => {
        if i == 0 {
          admin.post_call(Server.orders.add("Japan"))
        } else {
          wren.post_call(Server.orders.rename(brazil.id, renaming))
        }
      })

      expect replies.map(it => it.status()).sorted() == [200, 400]
    })
  })
}

test "a check that races a withdrawal is either kept or refused" with scenarios {
  set_time_limit(2m)
  play(() => {
    (writer, ann) = (signed_in("admin"), joined("ann"))
    id = add_episode(writer, 1, "Pilot")
    withdrawal = Edit.of(Premiere.already_out, Premiere.unset)
    simulate(only: [], () => {
      replies = tasks.map_index(2, i => {
        if i == 0 {
          ann.post_call(Server.checklist.set_seen(id, true))
        } else {
          writer.post_call(Server.premieres.set(id, withdrawal, is_confirmed: true))
        }
      })

      checks = ann.send(Server.checklist.mine()).items.map(it => it.is_seen)
      expect replies[1].status() == 200
      expect (replies[0].status(), checks) is (200, [true]) | (404, [])
    })
  })
}

test "a writer's edit doesn't overwrite another's until they say so" with scenarios, test_tabs {
  play(() => {
    (show, (wren, _)) = (loaded_show(), invited("wren", :writer))
    script: Text = "/writers/episodes/{show.episode(:fog)}"
    (first, second) = (show.writer.open_tab(script), wren.open_tab(script))
    first.click("Edit: Isn't afraid of anything.")
    second.click("Edit: Isn't afraid of anything.")
    first.type("What we learn", "Is fearless.")
    second.type("What we learn", "Is bold.")
    first.click("Save")
    second.click("Save")
    expect second.has_text(css("dialog"), "This changed to “Is fearless.” while you were editing")
    second.click("Keep mine")
    second.click("Save")
    expect second.is_visible("Is bold.") and second.is_visible("Disproved in S2 E4")
  })
}

test "each of the writers' dialogs asks before Escape discards its changes, and only then"
    with scenarios, test_tabs {
  set_time_limit(2m)
  play(() => {
    show = loaded_show()
    script: Text = "/writers/episodes/{show.episode(:fog)}"
    forms: List<(Text, Text, Text)> = [
      ("/writers/episodes", "New episode", "Title"),
      (script, "Edit episode", "Title"),
      (script, "New fact", "What we learn"),
      (script, "Edit: Isn't afraid of anything.", "What we learn"),
      ("/writers/cast", "New character", "Name"),
      ("/writers/cast/{show.character(:pip)}", "Edit character", "Name"),
    ]
    (address, button, field) = forms[each(0..6)]
    tab = show.writer.open_tab(address)
    tab.click(button)
    tab.press_in(field, "escape")
    expect tab.count(css("dialog form")) == 0

    tab.click(button)
    tab.type(field, "Half a thought")
    tab.press_in(field, "escape")
    tab.click("Keep editing")
    expect tab.value(field) == "Half a thought"
    tab.press_in(field, "escape")
    tab.click("Discard")
    expect tab.count(css("dialog")) == 0 and not tab.screen().contains("Half a thought")
  })
}

test "a fact is added once, whatever the network does" with scenarios, test_tabs {
  play(() => {
    writer = signed_in("admin")
    (_, pip) = (add_episode(writer, 1, "Pilot"), add_character(writer, "Pip"))
    tab = writer.open_tab("/writers/cast/{pip}")
    tab.click("New fact")
    tab.type("Revealed in", "S1 E1 · Pilot")
    tab.type("What we learn", "Is six.")
    tab.set_network(each(:lost_request(1), :lost_reply(1), :repeat(5s)))
    tab.click("Add fact")
    wait(45s)
    expect tab.texts(css(".threads p")) == ["Is six."]
  })
}

test "a guide is the same after the server is killed" with scenarios {
  play(() => {
    (show, ann) = (loaded_show(), joined("ann"))
    watch(ann, show, [:ladder, :blink])
    before = ann.send(Server.guide.search(""))
    kill()
    start([])
    expect before.size == 3 and ann.send(Server.guide.search("")) == before
  })
}

test "a viewer who calls the writers' exports directly is refused" with scenarios {
  play(() => {
    (show, ann) = (loaded_show(), joined("ann"))
    secret = copy show.writer.send(Server.facts.in_episode(show.episode(:dark)))[0].fact
    replies = [
      ann.post_call(Server.cast.list()),
      ann.post_call(Server.facts.about(secret.about.id)),
      ann.post_call(Server.facts.beliefs(secret.about.id)),
      ann.post_call(Server.facts.in_episode(secret.episode.id)),
      ann.post_call(Server.facts.add(secret.details())),
      ann.post_call(Server.facts.delete(Seen.of(secret))),
    ]
    expect replies.all(it => it.status() == 403)
  })
}
