// Random pieces and dancers, small and crowded enough that passages often get in each other's way.
import random { Rng }
import ./name { Name, Skill }
import ./piece { DancerId, Passage, Seconds, Side }
import ./plan { Abilities, Fate }
import ./samples { able, passage }
import ./tour { Tour }

// No passage ends later than this.
pub const last_second = 60

// These mean something in JSON or in a Postgres array.
pub const skills: List<Skill> = ["null", `a "b", {c}\`]

fn some_skills(edit rng: Rng) -> List<Skill> {
  var chosen = List<Skill>()
  for skill in skills {
    if rng.below(2) == 0 { chosen.push(skill) }
  }

  chosen
}

pub fn abilities(edit rng: Rng) -> Abilities {
  (rest, limit) = (maybe_below(edit rng, 5), maybe_below(edit rng, 24))
  able(rng.below(12), some_skills(edit rng) + some_skills(edit rng), rest, limit)
}

pub fn maybe_below(edit rng: Rng, end: Seconds) -> Seconds? {
  if rng.below(2) == 0 { none } else { rng.below(end) }
}

// Within a role, these differ only in case or in how an accent is written, or need escapes.
const endings: List<Text> = ["é", "e\u{301}", "É", `"\`, "🌙"]

fn solos(edit rng: Rng, role: Int) -> List<Passage> {
  var passages = List<Passage>(), free_at = 0
  for i in 0..rng.below(6) {
    start = free_at + rng.below(8)
    free_at = start + 1 + rng.below(4)
    (entry, exit) = (Side.all[rng.below(2)], Side.all[rng.below(2)])
    name = "{role}.{endings[i]}"
    passages.push(passage(name, start, free_at, entry, exit, some_skills(edit rng)))
  }

  rng.shuffle(edit passages)
  passages
}

// Four roles' passages, in no order. Of two that meet, either, both or neither may name the other.
pub fn roles(edit rng: Rng) -> List<List<Passage>> {
  var made = List<List<Passage>>()
  for role in 1..=4 { made.push(solos(edit rng, role)) }

  everyone = made.flat_map(passages => copy passages)
  for edit passages in made {
    for edit one in passages {
      for other in everyone {
        meets = other.name != one.name and other.start < one.end and one.start < other.end
        if meets and rng.below(3) == 0 { one.partners.push(other.name) }
      }
    }
  }

  made
}

// A copy for the full cast, some of whom have stated nothing.
pub fn full_tour(edit rng: Rng, passages: [List<Passage>]) -> Tour {
  var stated = Map<DancerId, Abilities>()
  for dancer in 1..=passages.size {
    if rng.below(5) > 0 { stated[dancer] = abilities(edit rng) }
  }

  Tour(piece.Piece(samples.script(passages)), stated)
}

// What a director might propose for the removed roles' passages. It often breaks a rule.
pub fn proposal(edit rng: Rng, now: [Fate], dancer: DancerId) -> List<Fate> {
  var fates = copy now
  for edit fate in fates {
    if fate is :kept or rng.below(3) > 0 { continue }
    fate = [Fate.cut, Fate.unfilled, Fate.reassigned(dancer)][rng.below(3)]
  }

  fates
}
