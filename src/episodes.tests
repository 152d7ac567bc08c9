import server/scenarios { TestClient }
import ./account { joined, signed_in }
import ./main { play }

with scenarios

pub fn add_episode(writer: TestClient, number: Int, title: Str, season: Int = 1) -> Text {
  writer.send(Server.episodes.add(EpisodeDetails { season, number, title }))
}

test "only writers add episodes, and no two share a number" {
  play(() => {
    writer = signed_in("admin")
    _ = add_episode(writer, 1, "Pilot")
    _ = add_episode(writer, 1, "Back Again", season: 2)
    expect add_episode(writer, 1, "Copy") fails e
      and e.message == "“Pilot” already has that number."
    expect add_episode(joined("ann"), 2, "Mine") fails e and e.kind is :forbidden
    expect writer.send(Server.episodes.list()).size == 2
  })
}
