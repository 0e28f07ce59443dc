// Short ways to write pieces and dancers in tests.
import ./name { Name, Skill }
import ./piece { DancerId, Passage, Piece, Role, Script, Seconds, Side }
import ./plan { Abilities }
import ./tour { Tour }

pub fn passage(
  name: Name,
  start: Seconds,
  end: Seconds,
  entry: Side = :left,
  exit: Side = :left,
  skills: List<Skill> = [],
  partners: List<Name> = [],
) -> Passage {
  Passage { name, start, end, entry, exit, skills, partners }
}

// The roles are called "role 1", "role 2" and so on, and are danced by dancers 1, 2 and so on.
pub fn script(roles: [List<Passage>]) -> Script {
  Script {
    title: "Tides",
    roles: List.filled_by(roles.size, i => {
      Role { name: "role {i + 1}", dancer_id: i + 1, passages: roles[i] }
    }),
  }
}

pub fn able(
  crossing_seconds: Seconds,
  skills: List<Skill> = [],
  rest: Seconds? = none,
  limit: Seconds? = none,
) -> Abilities {
  Abilities {
    skills: Set.of(skills),
    crossing_seconds,
    rest_seconds: rest,
    max_stage_seconds: limit,
  }
}

// A touring copy for the full cast, who have stated these abilities, in the same order.
pub fn full_tour(roles: [List<Passage>], stated: [Abilities]) -> Tour {
  var abilities = Map<DancerId, Abilities>()
  for i, each_one in stated { abilities[i + 1] = each_one }
  Tour(Piece(script(roles)), abilities)
}
