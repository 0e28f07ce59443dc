// A piece as it was made, for its full cast.
import json { Json }
import ./name { Name, Skill }

// A time is counted from the start of the piece.
pub type Seconds = Int where 0 <= it <= 86_400
pub type DancerId = Int
pub type Side = left | right

const max_roles = 40
const max_passages = 500

type Needs = List<Skill> where it.size <= 20, "can have at most 20 skills"
type Partners = List<Name> where it.size <= 20, "can have at most 20 partners"

// One stretch on stage. Its partners are the passages of other roles that are danced with it.
pub data Passage {
  name: Name,
  start: Seconds,
  end: Seconds,
  entry: Side,
  exit: Side,
  skills: Needs = [],
  partners: Partners = [],
} where start < end, "must end after it starts"

pub data Role { name: Name, dancer_id: DancerId, passages: List<Passage> }
pub Role is Json

// A piece as a director writes it down. Nothing has been checked across its passages.
pub data Script { title: Name, roles: List<Role> }
pub Script is Json

// A passage, with the role and the dancer that it was made for.
pub data Slot { role: Name, dancer_id: DancerId, passage: Passage }

// A script that can be danced. Its slots are in order of their starts.
pub type Piece { pub readonly script: Script, pub readonly slots: List<Slot> }
  claim is_danceable(@slots)
  claim every slot in @slots {
    any role in @script.roles { role.dancer_id == slot.dancer_id }
  }

// Why a script isn't a piece.
pub type Flaw =
  | no_roles
  | too_many_roles
  | too_many_passages
  | repeated_role(Name)
  | dancer_in_two_roles(Name)
  | repeated_passage(Name)
  | unknown_partner(Name, Name)
  | own_partner(Name)
  | overlap(Name, Name)
  | partners_never_meet(Name, Name)

// Whether there's a second in which both are on stage.
pub spec fn share_time(a: Passage, b: Passage) -> Bool { max(a.start, b.start) < min(a.end, b.end) }

// Nobody is in two passages at once, and partners are two passages that are on stage together.
pub spec fn is_danceable(slots: [Slot]) -> Bool {
  every i in 0..slots.size {
    every j in 0..slots.size {
      (a, b) = (slots[i], slots[j])
      (i == j or a.dancer_id != b.dancer_id or not share_time(a.passage, b.passage))
        and (not a.passage.partners.has(b.passage.name)
          or (i != j and share_time(a.passage, b.passage)))
    }
  }
}

pub fn Passage.overlaps(self, other: Passage) -> Bool {
  claim result == share_time(self, other)

  @start < other.end and other.start < @end
}

// It's enough for either passage to name the other.
pub fn Passage.is_partner_of(self, other: Passage) -> Bool {
  @partners.has(other.name) or other.partners.has(@name)
}

pub fn Piece.new(take script: Script) -> Piece {
  claim if succeeds { result.script == old script }

  check_roles(script.roles)
  var slots = script.roles.flat_map(role => role.passages.map(passage => {
    Slot { role: role.name, dancer_id: role.dancer_id, passage }
  }))

  slots.sort_by(slot => slot.passage.start)
  check_names(slots)
  check_timing(slots)
  Piece { script, slots }
}

pub fn Piece.cast(self) -> List<DancerId> {
  claim every slot in @slots { result.has(slot.dancer_id) }

  @script.roles.map(role => role.dancer_id)
}

pub fn Piece.role_named(self, name: Str) -> read Role? {
  @script.roles.first_where(role => role.name == name)
}

pub fn Piece.role_of(self, dancer: DancerId) -> Name {
  role = @script.roles.first_where(role => role.dancer_id == dancer)
    else panic("the dancer has a role in the piece")
  role.name
}

// The positions of the slots that are danced with this one.
pub fn Piece.partners_of(self, at: Size) -> List<Size> {
  passage = @slots[at].passage
  var found = List<Size>()
  for other, slot in @slots {
    // Partners always overlap, and times are quicker to compare than names.
    if slot.passage.overlaps(passage) and slot.passage.is_partner_of(passage) { found.push(other) }
  }

  found
}

fn check_roles(roles: [Role]) {
  if roles.is_empty() { fail Flaw.no_roles }
  if roles.size > max_roles { fail Flaw.too_many_roles }
  if roles.sum(role => role.passages.size) > max_passages { fail Flaw.too_many_passages }

  var names = Set<Text>(), dancers = Set<DancerId>()
  for role in roles {
    if not names.add(role.name) { fail Flaw.repeated_role(role.name) }
    if not dancers.add(role.dancer_id) { fail Flaw.dancer_in_two_roles(role.name) }
  }
}

fn check_names(slots: [Slot]) {
  var names = Set<Text>()
  for slot in slots {
    if not names.add(slot.passage.name) { fail Flaw.repeated_passage(slot.passage.name) }
  }

  for slot in slots {
    if slot.passage.partners.first_where(partner => not names.has(partner)) is some(partner) {
      fail Flaw.unknown_partner(slot.passage.name, partner)
    }
  }
}

fn check_timing(slots: [Slot]) {
  claim succeeds == is_danceable(slots)

  for i, a in slots {
    for j, b in slots {
      if i == j {
        if a.passage.partners.has(a.passage.name) { fail Flaw.own_partner(a.passage.name) }
      } else if a.passage.overlaps(b.passage) {
        if a.dancer_id == b.dancer_id { fail Flaw.overlap(a.passage.name, b.passage.name) }
      } else if a.passage.partners.has(b.passage.name) {
        fail Flaw.partners_never_meet(a.passage.name, b.passage.name)
      }
    }
  }
}
