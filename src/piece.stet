// A piece as it was made, for its full cast.
import json { Json }
import ./name { Name, Skill }

// A time is counted from the start of the piece.
pub type Seconds = Int where 0 <= it <= 86_400
pub type DancerId = Int
pub type Side = left | right

const max_roles = 40
const max_passages = 500

type Needs = List<Skill> where it.size <= 20, "can have at most 20 skills"
type Partners = List<Name> where it.size <= 20, "can have at most 20 partners"

// One stretch on stage. Its partners are the passages of other roles that are danced with it.
pub data Passage {
  name: Name,
  start: Seconds,
  end: Seconds,
  entry: Side,
  exit: Side,
  skills: Needs = [],
  partners: Partners = [],
} where start < end, "must end after it starts"

pub data Role { name: Name, dancer_id: DancerId, passages: List<Passage> }
pub Role is Json

// A piece as a director writes it down. Nothing has been checked across its passages.
pub data Script { title: Name, roles: List<Role> }
pub Script is Json

// A passage, with the role and the dancer that it was made for.
pub data Slot { role: Name, dancer_id: DancerId, passage: Passage }

// A script that can be danced. Its slots are the script's passages, in order of their starts.
pub type Piece { pub readonly script: Script, pub readonly slots: List<Slot> }
  claim is_danceable(@slots)
  claim has_every_passage(@slots, @script.roles)
  claim has_only_passages(@slots, @script.roles)
  claim @slots.size == @script.roles.sum(role => role.passages.size)
  claim is_in_order(@slots)
  claim @script.roles.size >= 1
  claim roles_differ(@script.roles)
  claim names_differ(@slots)
  claim partners_exist(@slots)

// Why a script isn't a piece.
pub type Flaw =
  | no_roles
  | too_many_roles
  | too_many_passages
  | repeated_role(Name)
  | dancer_in_two_roles(Name)
  | repeated_passage(Name)
  | unknown_partner(Name, Name)
  | own_partner(Name)
  | overlap(Name, Name)
  | partners_never_meet(Name, Name)

// Whether there's a second in which both are on stage.
pub spec fn share_time(a: Passage, b: Passage) -> Bool { max(a.start, b.start) < min(a.end, b.end) }

// Nobody is in two passages at once, and partners are two passages that are on stage together.
pub spec fn is_danceable(slots: [Slot]) -> Bool {
  every i in 0..slots.size {
    every j in 0..slots.size {
      (a, b) = (slots[i], slots[j])
      (i == j or a.dancer_id != b.dancer_id or not share_time(a.passage, b.passage))
        and (not a.passage.partners.has(b.passage.name)
          or (i != j and share_time(a.passage, b.passage)))
    }
  }
}

pub spec fn is_slot_for(slot: Slot, role: Role, passage: Passage) -> Bool {
  slot.role == role.name and slot.dancer_id == role.dancer_id and slot.passage == passage
}

pub spec fn has_every_passage(slots: [Slot], roles: [Role]) -> Bool {
  opaque
  every role in roles {
    every passage in role.passages {
      any slot in slots { is_slot_for(slot, role, passage) }
    }
  }
}

pub spec fn has_only_passages(slots: [Slot], roles: [Role]) -> Bool {
  opaque
  every slot in slots {
    any role in roles {
      any passage in role.passages { is_slot_for(slot, role, passage) }
    }
  }
}

pub spec fn is_in_order(slots: [Slot]) -> Bool {
  opaque
  every j in 0..slots.size {
    every i in 0..j { slots[i].passage.start <= slots[j].passage.start }
  }
}

// No two roles have the same name or the same dancer.
pub spec fn roles_differ(roles: [Role]) -> Bool {
  opaque
  every j in 0..roles.size {
    every i in 0..j {
      roles[i].name != roles[j].name and roles[i].dancer_id != roles[j].dancer_id
    }
  }
}

pub spec fn names_differ(slots: [Slot]) -> Bool {
  opaque
  every j in 0..slots.size {
    every i in 0..j { slots[i].passage.name != slots[j].passage.name }
  }
}

pub spec fn partners_exist(slots: [Slot]) -> Bool {
  opaque
  every slot in slots {
    every partner in slot.passage.partners {
      any other in slots { other.passage.name == partner }
    }
  }
}

pub spec fn plays(piece: Piece, dancer: DancerId, name: Str) -> Bool {
  any role in piece.script.roles { role.dancer_id == dancer and role.name == name }
}

pub spec fn are_partners(piece: Piece, a: Int, b: Int) -> Bool {
  if not (0 <= a < piece.slots.size and 0 <= b < piece.slots.size) { return false }
  (one, other) = (piece.slots[a].passage, piece.slots[b].passage)
  one.partners.has(other.name) or other.partners.has(one.name)
}

pub fn Passage.seconds(self) -> Int { @end - @start }

pub fn Passage.overlaps(self, other: Passage) -> Bool {
  claim result == share_time(self, other)

  @start < other.end and other.start < @end
}

// It's enough for either passage to name the other.
pub fn Passage.is_partner_of(self, other: Passage) -> Bool {
  @partners.has(other.name) or other.partners.has(@name)
}

pub fn Piece.new(take script: Script) -> Piece {
  claim if succeeds { result.script == old script }

  check_roles(script.roles)
  slots = slots_of(script.roles)
  check_names(slots)
  check_timing(slots)
  Piece { script, slots }
}

fn slots_of(roles: [Role]) -> List<Slot> {
  claim has_every_passage(result, roles) and has_only_passages(result, roles)
  claim result.size == roles.sum(role => role.passages.size)
  claim is_in_order(result)

  var slots = List<Slot>()
  for role in roles {
    slots.append(role.passages.map(passage => {
      Slot { role: role.name, dancer_id: role.dancer_id, passage }
    }))
  }

  slots.sort_by(slot => slot.passage.start)
  slots
}

pub fn Piece.cast(self) -> List<DancerId> {
  claim every slot in @slots { result.has(slot.dancer_id) }
  claim every dancer in result { result.count_of(dancer) == 1 }

  @script.roles.map(role => role.dancer_id)
}

pub fn Piece.role_named(self, name: Str) -> read Role? {
  @script.roles.first_where(role => role.name == name)
}

pub fn Piece.role_of(self, dancer: DancerId) -> Name {
  claim plays(self, dancer, result)
  claim every slot in @slots {
    if slot.dancer_id == dancer { slot.role == result }
  }

  role = @script.roles.first_where(role => role.dancer_id == dancer)
    else panic("the dancer has a role in the piece")
  role.name
}

// The positions of the slots that are danced with this one.
pub fn Piece.partners_of(self, at: Size) -> List<Size> {
  require at < @slots.size
  claim result == range_list(0, @slots.size).filter(other => are_partners(self, at, other))

  passage = @slots[at].passage
  var found = List<Size>()
  for other, slot in @slots {
    // Partners always overlap, and times are quicker to compare than names.
    if slot.passage.overlaps(passage) and slot.passage.is_partner_of(passage) { found.push(other) }
  }

  found
}

// Two slots that are danced together.
pub data Pair { first: Size, second: Size }

// Each partnership once, in order of time.
pub fn Piece.partnerships(self) -> List<Pair> {
  claim every pair: Pair {
    result.has(pair) == (pair.first < pair.second and are_partners(self, pair.first, pair.second))
  }

  claim are_ascending(result)

  var found = List<Pair>()
  for first in 0..@slots.size {
    invariant every pair: Pair {
      found.has(pair)
        == (pair.first < min(first, pair.second) and are_partners(self, pair.first, pair.second))
    }

    invariant are_ascending(found)

    later = @partners_of(first).filter(second => first < second)
    prove every second in first + 1..@slots.size {
      if are_partners(self, first, second) { later.has(second) }
    }

    pairs = later.map(second => Pair { first, second })
    prove every pair: Pair {
      if pair.first == first and later.has(pair.second) { pairs.has(pair) }
    }

    found.append(pairs)
  }

  found
}

pub spec fn are_ascending(pairs: [Pair]) -> Bool {
  every j in 0..pairs.size {
    every i in 0..j {
      pairs[i].first < pairs[j].first
        or (pairs[i].first == pairs[j].first and pairs[i].second < pairs[j].second)
    }
  }
}

fn check_roles(roles: [Role]) {
  claim succeeds
    == (1 <= roles.size <= 40
      and roles.sum(role => role.passages.size) <= 500
      and roles_differ(roles))

  if roles.is_empty() { fail Flaw.no_roles }
  if roles.size > max_roles { fail Flaw.too_many_roles }
  if roles.sum(role => role.passages.size) > max_passages { fail Flaw.too_many_passages }

  var names = Set<Text>(), dancers = Set<DancerId>()
  for at, role in roles {
    invariant every name in names {
      any i in 0..at { roles[i].name == name }
    }

    invariant every dancer in dancers {
      any i in 0..at { roles[i].dancer_id == dancer }
    }

    if not names.add(role.name) { fail Flaw.repeated_role(role.name) }
    if not dancers.add(role.dancer_id) { fail Flaw.dancer_in_two_roles(role.name) }
  }
}

fn check_names(slots: [Slot]) {
  claim succeeds == (names_differ(slots) and partners_exist(slots))

  var names = Set<Text>()
  for slot in slots {
    if not names.add(slot.passage.name) { fail Flaw.repeated_passage(slot.passage.name) }
  }

  for slot in slots {
    if slot.passage.partners.first_where(partner => not names.has(partner)) is some(partner) {
      fail Flaw.unknown_partner(slot.passage.name, partner)
    }
  }
}

fn check_timing(slots: [Slot]) {
  claim succeeds == is_danceable(slots)

  for i, a in slots {
    for j, b in slots {
      if i == j {
        if a.passage.partners.has(a.passage.name) { fail Flaw.own_partner(a.passage.name) }
      } else if a.passage.overlaps(b.passage) {
        if a.dancer_id == b.dancer_id { fail Flaw.overlap(a.passage.name, b.passage.name) }
      } else if a.passage.partners.has(b.passage.name) {
        fail Flaw.partners_never_meet(a.passage.name, b.passage.name)
      }
    }
  }
}
