// Who dances what in a touring copy, and what stops a dancer from taking a passage over.
// A Plan may break the rules, as a proposal can. A Tour is a Plan that keeps them.
import json { Json }
import ./name { Name, Skill }
import ./piece { DancerId, Passage, Piece, Seconds }
import ./rules

// What a dancer says of themselves. Crossing is getting from one side to the other, off stage.
pub data Abilities {
  skills: Set<Skill>,  // A removal can look up millions, so these aren't a list.
  crossing_seconds: Seconds,
  rest_seconds: Seconds?,       // Before and after a passage that they take over.
  max_stage_seconds: Seconds?,  // In any one copy, with their own passages.
}

fn Abilities.can_cross(self, first: Passage, second: Passage) -> Bool {
  @spare_seconds(first, second) >= 0
}

fn Abilities.can_rest(self, first: Passage, second: Passage) -> Bool {
  @spare_seconds(first, second) >= (@rest_seconds else 0)
}

// What's left of the gap between two passages once they've crossed, since crossing isn't rest.
fn Abilities.spare_seconds(self, first: Passage, second: Passage) -> Int {
  second.start - first.end - if first.exit == second.entry { 0 } else { @crossing_seconds }
}

// What becomes of a passage. It's kept for as long as its own role is in the cast. One that's
// lost is unfilled because it stopped fitting this dancer, who had taken it over, when they
// restated or a role came back.
pub type Fate = kept | reassigned(DancerId) | cut | unfilled | lost(DancerId)

// A passage is known by its position in the piece's slots, and its fate has the same position.
pub data Plan {
  piece: Piece,
  cast: List<DancerId>,                 // The dancers whose roles haven't been removed.
  abilities: Map<DancerId, Abilities>,  // A dancer who has stated nothing has no entry.
  fates: List<Fate>,
} where fates.size == piece.slots.size

// Why a dancer can't take a passage. A Name is that of one of the dancer's other passages.
pub type Obstacle =
  | not_in_cast
  | nothing_stated
  | lacks_skill(Skill)
  | own_partner(Name)
  | busy(Name)
  | cannot_cross_from(Name)
  | cannot_cross_to(Name)
  | needs_rest(Name)
  | over_limit(Int)  // By this many seconds.

pub fn Obstacle.code(self) -> Literal {
  match self {
    :not_in_cast => "not_in_cast"
    :nothing_stated => "nothing_stated"
    :lacks_skill(_) => "lacks_skill"
    :own_partner(_) => "own_partner"
    :busy(_) => "busy"
    :cannot_cross_from(_) => "cannot_cross_from"
    :cannot_cross_to(_) => "cannot_cross_to"
    :needs_rest(_) => "needs_rest"
    :over_limit(_) => "over_limit"
  }
}

// What's shown beside an obstacle's code, in a candidate, a warning or a refusal.
pub data Details { skill: Skill? = none, other_passage: Name? = none, seconds_over: Int? = none }
pub Details is Json

pub fn Obstacle.details(self) -> Details {
  match self {
    :not_in_cast | :nothing_stated => Details {}
    :lacks_skill(skill) => Details { skill }
    :own_partner(other) | :busy(other) | :needs_rest(other) => Details { other_passage: other }
    :cannot_cross_from(other) | :cannot_cross_to(other) => Details { other_passage: other }
    :over_limit(seconds_over) => Details { seconds_over }
  }
}

pub fn Plan.passage(self, at: Size) -> read Passage { @piece.slots[at].passage }

// Returns none if the passage is cut or unfilled.
pub fn Plan.dancer_of(self, at: Size) -> DancerId? {
  match @fates[at] {
    :kept => @piece.slots[at].dancer_id
    :reassigned(dancer) => dancer
    :cut | :unfilled | :lost(_) => none
  }
}

// The positions of the passages that a dancer dances, in order of time.
pub fn Plan.passages_of(self, dancer: DancerId) -> List<Size> {
  claim every at in result { rules.dances(self, dancer, at) }
  claim every at in 0..@fates.size {
    if rules.dances(self, dancer, at) { result.has(at) }
  }

  claim result == range_list(0, @fates.size).filter(at => rules.dances(self, dancer, at))

  var found = List<Size>()
  for at in 0..@fates.size {
    if @dancer_of(at) == dancer { found.push(at) }
  }

  found
}

pub fn Plan.stage_seconds(self, dancer: DancerId) -> Int {
  claim result == rules.stage_seconds(self, dancer)

  var seconds = 0
  for at in 0..@fates.size {
    if @dancer_of(at) == dancer { seconds += @passage(at).seconds() }
  }

  seconds
}

// Which of these dancers could dance a passage, in the same order.
pub fn Plan.takers(self, at: Size, asked: [DancerId]) -> List<DancerId> {
  require at < @fates.size
  claim if rules.has_no_overlaps(self) {
    every dancer: DancerId {
      result.has(dancer) == (asked.has(dancer) and rules.can_take(self, dancer, at))
    }
  }

  var found = List<DancerId>()
  for dancer in asked {
    if @obstacle(at, dancer) is none { found.push(dancer) }
  }

  found
}

// What stops a dancer from dancing a passage as well as their others, whoever has it now.
pub fn Plan.obstacle(self, at: Size, dancer: DancerId) -> Obstacle? {
  require at < @fates.size
  claim if rules.can_take(self, dancer, at) { result is none }
  claim if result is none { rules.is_free(self, dancer, at) }
  claim if result is none and rules.has_no_overlaps(self) { rules.can_take(self, dancer, at) }

  @personal_obstacle(at, dancer)
    else @clash(at, dancer)
    else @gap_obstacle(at, dancer)
    else @limit_obstacle(at, dancer)
}

// An obstacle that doesn't depend on what else the dancer is doing.
pub fn Plan.personal_obstacle(self, at: Size, dancer: DancerId) -> Obstacle? {
  require at < @fates.size
  claim (result is none) == (@cast.has(dancer) and rules.has_skills(self, dancer, at))

  if not @cast.has(dancer) { return :not_in_cast }
  stated = @abilities.get(dancer) else return :nothing_stated
  :lacks_skill(try @passage(at).skills.first_where(skill => not stated.skills.has(skill)))
}

// Partners are on stage together, so dancing with oneself is one kind of clash.
fn Plan.clash(self, at: Size, dancer: DancerId) -> Obstacle? {
  require at < @fates.size
  claim (result is none) == rules.is_free(self, dancer, at)

  wanted = @passage(at)
  for other in 0..@fates.size {
    own = @passage(other)
    if other != at and @dancer_of(other) == dancer and own.overlaps(wanted) {
      return if own.is_partner_of(wanted) { :own_partner(own.name) } else { :busy(own.name) }
    }
  }

  none
}

// Only the passages just before and just after matter, since one may carry its dancer across.
fn Plan.gap_obstacle(self, at: Size, dancer: DancerId) -> Obstacle? {
  require at < @fates.size and @abilities.has(dancer)
  claim if rules.has_time(self, dancer, at) { result is none }
  claim if result is none and rules.has_no_overlaps(self) { rules.has_time(self, dancer, at) }

  @obstacle_between(at, dancer, @last_before(at, dancer), @first_after(at, dancer))
}

// What stops a dancer from getting to a passage from the one before it on their sheet.
pub fn Plan.obstacle_before(self, at: Size, dancer: DancerId) -> Obstacle? {
  require at < @fates.size and @abilities.has(dancer)
  claim if rules.has_no_overlaps(self) {
    (result is none) == every other in 0..@fates.size {
      if rules.dances(self, dancer, other) { not rules.is_rushed(self, dancer, other, at) }
    }
  }

  @obstacle_between(at, dancer, @last_before(at, dancer), next: none)
}

// What stops a dancer from dancing a passage straight after `last` and straight before `next`. A
// crossing that they can't make is given before a rest that they can't have.
fn Plan.obstacle_between(self, at: Size, dancer: DancerId, last: Size?, next: Size?) -> Obstacle? {
  (stated, wanted) = (@abilities[dancer], @passage(at))
  if last is some(other) and not stated.can_cross(@passage(other), wanted) {
    return :cannot_cross_from(@passage(other).name)
  }

  if next is some(other) and not stated.can_cross(wanted, @passage(other)) {
    return :cannot_cross_to(@passage(other).name)
  }

  if last is some(other) and not stated.can_rest(@passage(other), wanted) {
    return :needs_rest(@passage(other).name)
  }

  if next is some(other) and not stated.can_rest(wanted, @passage(other)) {
    return :needs_rest(@passage(other).name)
  }

  none
}

fn Plan.limit_obstacle(self, at: Size, dancer: DancerId) -> Obstacle? {
  require at < @fates.size and @abilities.has(dancer)
  claim (result is none) == rules.has_room(self, dancer, at)

  limit = try @abilities[dancer].max_stage_seconds
  added = if @dancer_of(at) == dancer { 0 } else { @passage(at).seconds() }
  over = @stage_seconds(dancer) + added - limit
  if over > 0 { :over_limit(over) } else { none }
}

fn Plan.last_before(self, at: Size, dancer: DancerId) -> Size? {
  require at < @fates.size
  claim if result is some(last) {
    rules.dances(self, dancer, last) and rules.precedes(self, last, at)
  }

  claim every other in 0..@fates.size {
    if rules.dances(self, dancer, other) and rules.precedes(self, other, at) {
      result is some(last) and @passage(other).end <= @passage(last).end
    }
  }

  var found: Size? = none
  for other in 0..@fates.size {
    if @dancer_of(other) != dancer or @passage(other).end > @passage(at).start { continue }
    if found is some(last) and @passage(last).end >= @passage(other).end { continue }
    found = other
  }

  found
}

fn Plan.first_after(self, at: Size, dancer: DancerId) -> Size? {
  require at < @fates.size
  claim if result is some(next) {
    rules.dances(self, dancer, next) and rules.precedes(self, at, next)
  }

  claim every other in 0..@fates.size {
    if rules.dances(self, dancer, other) and rules.precedes(self, at, other) {
      result is some(next) and @passage(next).start <= @passage(other).start
    }
  }

  var found: Size? = none
  for other in 0..@fates.size {
    if @dancer_of(other) != dancer or @passage(other).start < @passage(at).end { continue }
    if found is some(next) and @passage(next).start <= @passage(other).start { continue }
    found = other
  }

  found
}

// Whether a dancer could go straight from one passage to another.
pub fn Plan.can_follow(self, dancer: DancerId, first: Size, second: Size) -> Bool {
  require first < @fates.size and second < @fates.size and @abilities.has(dancer)
  claim result == rules.can_follow(self, dancer, first, second)

  @abilities[dancer].can_rest(@passage(first), @passage(second))
}

// A reassignment that can't be danced.
pub data Conflict { at: Size, dancer: DancerId, obstacle: Obstacle }

// The conflict to report of a proposal, whose fates were `before`. The earliest comes first, except
// that a dancer's limits come after every other obstacle.
pub fn Plan.first_conflict(self, before: [Fate]) -> Conflict? {
  require before.size == @fates.size
  claim (result is none) == every at in 0..@fates.size { rules.is_fair(self, at) }
  claim if result is some(found) {
    found.at < @fates.size and @fates[found.at] == :reassigned(found.dancer)
  }

  var of_limits = List<Conflict>()
  for at, fate in @fates {
    invariant every found in of_limits {
      found.at < at
        and @fates[found.at] == :reassigned(found.dancer)
        and not rules.is_fair(self, found.at)
    }

    invariant every i in 0..at {
      if of_limits.is_empty() and @fates[i] is :reassigned(dancer) {
        rules.is_free(self, dancer, i)
          and (rules.is_fair(self, i) or not rules.has_no_overlaps(self))
      }
    }

    if fate is :reassigned(dancer) and @obstacle(at, dancer) is some(obstacle) {
      found = Conflict { at, dancer, obstacle }
      if obstacle is not :needs_rest(_) | :over_limit(_) { return found }
      of_limits.push(found)
    }
  }

  // One passage too many puts all of a sheet over its limit, so name one that has just been given.
  of_limits.min_by(
    found => (found.obstacle is :over_limit(_), @fates[found.at] == before[found.at])
  )
}
