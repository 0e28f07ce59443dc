// What a dancer states of themselves, on its way from their request to the plans that it bears on.
import json { Json }
import sql { Row }
import ./name { Skill }
import ./piece { Seconds }
import ./plan { Abilities }

type Skills = List<Skill> where it.size <= 100, "can have at most 100 skills"

// The three forms below differ only in which fields may be missing. In each, the skills are as the
// dancer listed them, in order and with any repeats.
pub data Form<Listed, Crossing, Limit> {
  skills: Listed,
  crossing_seconds: Crossing,
  rest_seconds: Limit,
  max_stage_seconds: Limit,
}

pub Form<Listed: Json + Row, Crossing: Json + Row, Limit: Json + Row> is Json, Row

// As it's sent. A limit that's left out stays as it was last stated, and null withdraws it.
pub type NewAbilities = Form<Skills, Seconds, Seconds??>

// As it's saved.
pub type StatedAbilities = Form<Skills, Seconds, Seconds?>

// As it's shown with an account, which may have stated nothing.
pub type ShownAbilities = Form<Skills?, Seconds?, Seconds?>

pub fn updated(last: StatedAbilities?, new: NewAbilities) -> StatedAbilities {
  StatedAbilities {
    skills: new.skills,
    crossing_seconds: new.crossing_seconds,
    rest_seconds: sent_or_last(new.rest_seconds, last?.rest_seconds),
    max_stage_seconds: sent_or_last(new.max_stage_seconds, last?.max_stage_seconds),
  }
}

fn sent_or_last(sent: Seconds??, last: Seconds?) -> Seconds? {
  if sent is some(given) { given } else { last }
}

pub fn for_plan(stated: StatedAbilities) -> Abilities {
  Abilities {
    skills: Set.of(stated.skills),
    crossing_seconds: stated.crossing_seconds,
    rest_seconds: stated.rest_seconds,
    max_stage_seconds: stated.max_stage_seconds,
  }
}
