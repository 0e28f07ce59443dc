// What the dancers are handed: a running sheet each, and the partnerships to rehearse.
import error
import format { Flat }
import json { Json }
import ./name { Name, Skill }
import ./piece { DancerId, Pair, Seconds, Side, are_partners, plays }
import ./plan { Fate, Plan }
import ./rules

// A passage, and the role that now dances it. There's none if it's cut or unfilled.
pub data Partner { passage: Name, role: Name? }

pub data Cue {
  passage: Name,
  start: Seconds,
  end: Seconds,
  entry: Side,
  exit: Side,
  skills: List<Skill>,
  partners: List<Partner>,
  taken_from: Name?,  // The removed role that it was made for.
}

pub data Sheet {
  role: Name,
  dancer_id: DancerId,
  stage_seconds: Int,
  added_seconds: Int,  // The part of that which was taken over.
  cues: List<Cue>,
}

pub Sheet is Json

pub type Reason = new_pairing | partner_missing

pub data Rehearsal { reason: Reason, between: List<Partner> }
pub Rehearsal is Json

// All that a dancer is sent about a touring copy.
pub data Handout { sheet: Sheet, rehearsals: List<Rehearsal> }

// The same, as the route replies with it.
pub data OwnSheet is Json { sheet: Flat<Sheet>, rehearsals: List<Rehearsal> }

// The plan has everyone's abilities. Put any new logic here, where privacy.stet's proofs cover it.
pub fn own_sheet(plan: Plan, dancer: DancerId) -> OwnSheet {
  own = handout(plan, dancer) else fail error.not_found("you aren't in this cast")
  OwnSheet { sheet: Flat(own.sheet), rehearsals: own.rehearsals }
}

// Returns none for someone who isn't in the cast.
pub fn handout(plan: Plan, dancer: DancerId) -> Handout? {
  claim (result is not none) == plan.cast.has(dancer)
  claim if result is some(own) { is_sheet_of(own.sheet, plan, dancer) }
  claim if result is some(own) { lists_rehearsals(own.rehearsals, plan, dancer) }

  if not plan.cast.has(dancer) { return none }
  Handout { sheet: running_sheet(plan, dancer), rehearsals: rehearsals(plan, dancer) }
}

pub fn running_sheet(plan: Plan, dancer: DancerId) -> Sheet {
  claim is_sheet_of(result, plan, dancer)
  claim result.stage_seconds == rules.stage_seconds(plan, dancer)

  // It has all that the dancer dances, and nothing else.
  claim every at in 0..plan.fates.size {
    if rules.dances(plan, dancer, at) {
      any cue in result.cues { shows(cue, plan, at) }
    }
  }

  claim every cue in result.cues {
    any at in 0..plan.fates.size { rules.dances(plan, dancer, at) and shows(cue, plan, at) }
  }

  // It can be followed from the top: no cue starts before the one above it has ended.
  claim if rules.is_sound(plan) {
    every i in 1..result.cues.size { result.cues[i - 1].end <= result.cues[i].start }
  }

  cues = plan.passages_of(dancer).map(at => cue_for(plan, at))

  // Slots are in order of their starts, so two that don't overlap follow one another.
  spec danced = range_list(0, plan.fates.size).filter(at => rules.dances(plan, dancer, at))
  prove every i in 1..danced.size {
    if rules.is_sound(plan) { rules.precedes(plan, danced[i - 1], danced[i]) }
  } by {
    prove danced[i - 1] < danced[i]
    prove rules.is_fair(plan, danced[i - 1]) and rules.is_fair(plan, danced[i])
    prove not rules.overlap(plan, danced[i - 1], danced[i])
  }

  // The cues add up to the time on stage that the rules speak of.
  proof rules.seconds_are_a_sum(plan, dancer, plan.fates.size)
  proof cues_have_the_lengths(plan, cues, danced)
  Sheet {
    role: plan.piece.role_of(dancer),
    dancer_id: dancer,
    stage_seconds: cues.sum(cue => cue.end - cue.start),
    added_seconds: cues.sum(cue => if cue.taken_from is none { 0 } else { cue.end - cue.start }),
    cues,
  }
}

fn cue_for(plan: Plan, at: Size) -> Cue {
  claim shows(result, plan, at)

  slot = plan.piece.slots[at]
  Cue {
    passage: slot.passage.name,
    start: slot.passage.start,
    end: slot.passage.end,
    entry: slot.passage.entry,
    exit: slot.passage.exit,
    skills: slot.passage.skills,
    partners: plan.piece.partners_of(at).map(other => partner(plan, other)),
    taken_from: if plan.fates[at] is :kept { none } else { slot.role },
  }
}

fn partner(plan: Plan, at: Size) -> Partner {
  claim names(result, plan, at)

  role = plan.dancer_of(at).map(dancer => plan.piece.role_of(dancer))
  Partner { passage: plan.passage(at).name, role }
}

// Each partnership that isn't as it was made, in order of time. It can be just one dancer's.
pub fn rehearsals(plan: Plan, only: DancerId? = none) -> List<Rehearsal> {
  claim lists_rehearsals(result, plan, only)

  pairs = plan.piece.partnerships().filter(pair => is_rehearsed(plan, pair, only))
  pairs.map(pair => rehearsal_for(plan, pair))
}

fn is_rehearsed(plan: Plan, pair: Pair, only: DancerId?) -> Bool {
  reason_to_rehearse(plan.fates[pair.first], plan.fates[pair.second]) is not none
    and (only is none or plan.dancer_of(pair.first) == only or plan.dancer_of(pair.second) == only)
}

fn rehearsal_for(plan: Plan, pair: Pair) -> Rehearsal {
  claim rehearses(result, plan, pair)

  reason = reason_to_rehearse(plan.fates[pair.first], plan.fates[pair.second])
    else panic("the pair needs rehearsal")
  Rehearsal { reason, between: [partner(plan, pair.first), partner(plan, pair.second)] }
}

table reason_to_rehearse(one: Fate, other: Fate) -> Reason? {
  :kept                   | :kept                   => none
  :kept or :reassigned(_) | :kept or :reassigned(_) => :new_pairing
  :kept or :reassigned(_) | _                       => :partner_missing
  _                       | :kept or :reassigned(_) => :partner_missing
  _                       | _                       => none
}

proof fn cues_have_the_lengths(plan: Plan, cues: [Cue], danced: [Int]) {
  require cues.size == danced.size, every i in 0..cues.size { shows(cues[i], plan, danced[i]) }
  decreases cues.size
  claim cues.sum(cue => cue.end - cue.start) == danced.sum(at => rules.length(plan, at))

  if cues.size > 0 {
    cues_have_the_lengths(plan, cues[..cues.size - 1], danced[..cues.size - 1])
  }
}

// ## What the claims mean

// It has a cue for each passage that the dancer dances, in the order of the piece.
pub spec fn is_sheet_of(sheet: Sheet, plan: Plan, dancer: DancerId) -> Bool {
  danced = range_list(0, plan.fates.size).filter(at => rules.dances(plan, dancer, at))
  sheet.dancer_id == dancer
    and plays(plan.piece, dancer, sheet.role)
    and adds_up(sheet)
    and sheet.cues.size == danced.size
    and every i in 0..danced.size { shows(sheet.cues[i], plan, danced[i]) }
}

// Its totals are those of its cues.
pub spec fn adds_up(sheet: Sheet) -> Bool {
  sheet.stage_seconds == sheet.cues.sum(cue => cue.end - cue.start)
    and sheet.added_seconds
      == sheet.cues.filter(cue => cue.taken_from is not none).sum(cue => cue.end - cue.start)
}

pub spec fn shows(cue: Cue, plan: Plan, at: Int) -> Bool {
  if not (0 <= at < plan.fates.size) { return false }
  (made, role) = (plan.piece.slots[at].passage, plan.piece.slots[at].role)
  partners = range_list(0, plan.fates.size).filter(other => are_partners(plan.piece, at, other))
  cue.passage == made.name
    and cue.start == made.start
    and cue.end == made.end
    and cue.entry == made.entry
    and cue.exit == made.exit
    and cue.skills == made.skills
    and (if plan.fates[at] is :kept { cue.taken_from is none } else { cue.taken_from == role })
    and cue.partners.size == partners.size
    and every i in 0..partners.size { names(cue.partners[i], plan, partners[i]) }
}

// It names this passage, and the role of whoever dances it now.
pub spec fn names(listed: Partner, plan: Plan, at: Int) -> Bool {
  0 <= at < plan.fates.size
    and listed.passage == plan.piece.slots[at].passage.name
    and match plan.fates[at] {
      :kept => listed.role == plan.piece.slots[at].role
      :reassigned(dancer) => listed.role is some(role) and plays(plan.piece, dancer, role)
      :cut | :unfilled | :lost(_) => listed.role is none
    }
}

pub spec fn is_danced(fate: Fate) -> Bool { fate is :kept | :reassigned(_) }

// Someone is still in this partnership, and it isn't between the two that it was made for.
pub spec fn needs_rehearsal(plan: Plan, pair: Pair, only: DancerId?) -> Bool {
  if not (pair.first < pair.second and are_partners(plan.piece, pair.first, pair.second)) {
    return false
  }

  (one, other) = (plan.fates[pair.first], plan.fates[pair.second])
  not (one is :kept and other is :kept)
    and if only is some(dancer) {
      rules.dances(plan, dancer, pair.first) or rules.dances(plan, dancer, pair.second)
    } else {
      is_danced(one) or is_danced(other)
    }
}

pub spec fn rehearses(listed: Rehearsal, plan: Plan, pair: Pair) -> Bool {
  listed.between.size == 2
    and names(listed.between[0], plan, pair.first)
    and names(listed.between[1], plan, pair.second)
    and (listed.reason is :new_pairing)
      == (is_danced(plan.fates[pair.first]) and is_danced(plan.fates[pair.second]))
}

// It has each partnership that needs rehearsal, once, and no others.
pub spec fn lists_rehearsals(listed: [Rehearsal], plan: Plan, only: DancerId?) -> Bool {
  any pairs: List<Pair> { lists_pairs(listed, plan, only, pairs) }
}

pub spec fn lists_pairs(listed: [Rehearsal], plan: Plan, only: DancerId?, pairs: [Pair]) -> Bool {
  piece.are_ascending(pairs)
    and (every pair: Pair { pairs.has(pair) == needs_rehearsal(plan, pair, only) })
    and listed.size == pairs.size
    and every i in 0..pairs.size { rehearses(listed[i], plan, pairs[i]) }
}
