// The server, beside a copy that's never saved.
import json
import random
import server/scenarios { kill, start }
import ../drawn
import ../piece { DancerId }
import ../plan { Abilities, Fate }
import ../report { Report }
import ../samples
import ../sheets
import ../tour { Tour }
import ./helpers {
  Dancer, add_four_dancers, add_piece, add_tour, bring_back, decide, director, give, mark, remove,
  with_server,
}

with scenarios

data Mirror { id: Int, dancers: List<Dancer>, now: Tour }

fn Mirror.restate(edit self, dancer: DancerId, abilities: Abilities) {
  expect @dancers[dancer - 1].states_exactly(abilities).status() == 200
  _ = @now.restate(dancer, abilities)
}

fn Mirror.remove(edit self, dancer: DancerId) {
  reply = remove(@id, "role {dancer}")
  var next = copy @now
  vacated = next.remove(dancer) catch _ {
    expect reply.status() == 409
    return
  }

  next.offer(vacated)
  expect reply.body == @view_of(next)
  @now = next
}

fn Mirror.bring_back(edit self, dancer: DancerId) {
  reply = bring_back(@id, "role {dancer}")
  @now.bring_back("role {dancer}") catch _ {
    expect reply.status() == 409
    return
  }

  expect reply.body == @view_of(@now)
}

fn Mirror.decide(edit self, fates: [Fate]) {
  var next = copy @now, decisions = List<Text>()
  for at, fate in fates {
    name = next.plan.passage(at).name
    if fate == next.plan.fates[at] { continue }
    decisions.push(match fate {
      :reassigned(dancer) => give(name, "role {dancer}")
      :cut => mark(name, "cut")
      :unfilled | :lost(_) | :kept => mark(name, "unfilled")
    })
  }

  reply = decide(@id, decisions)
  next.revise(fates) catch _ {
    expect reply.status() == 409
    return
  }

  expect reply.body == @view_of(next)
  @now = next
}

fn Mirror.view_of(self, shown: Tour) -> Text {
  `{"id":` + "{@id}" + `,"name":"Spring","piece_id":1,` + json.encode(Report.of(shown))[1..]
}

fn Mirror.expect_same_replies(self) {
  expect director().get("/tours/{@id}").body == @view_of(@now)
  for i, dancer in @dancers {
    reply = dancer.client.get("/tours/{@id}/sheet")
    if sheets.handout(@now.plan, i + 1) is some(own) {
      sheet = json.encode(own.sheet).trim_suffix("}")
      expect reply.body == sheet + `,"rehearsals":` + json.encode(own.rehearsals) + "}"
    } else {
      expect reply.status() == 404
    }
  }
}

test "whatever is removed, decided or restated, the server's replies are the mirror's" (seed: u64) {
  set_time_limit(120s)
  with_server(() => {
    var rng = random.new(seed)
    roles = drawn.roles(edit rng)
    start_with = drawn.full_tour(edit rng, roles)

    dancers = add_four_dancers()
    id = add_tour(add_piece(samples.script(roles)))
    var mirror = Mirror { id, dancers, now: start_with }
    for dancer, abilities in start_with.plan.abilities { mirror.restate(dancer, abilities) }

    mirror.remove(1 + rng.below(4))
    for _ in 0..8 {
      dancer = 1 + rng.below(4)
      match rng.below(5) {
        0 => mirror.remove(dancer)
        1 => mirror.decide(drawn.proposal(edit rng, mirror.now.plan.fates, dancer))
        2 => mirror.bring_back(dancer)
        else => mirror.restate(dancer, drawn.abilities(edit rng))
      }

      mirror.expect_same_replies()
    }

    kill()
    start([])
    mirror.expect_same_replies()
    for dancer in 1..=4 { mirror.bring_back(dancer) }
    mirror.expect_same_replies()
  })
}
