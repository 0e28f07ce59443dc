// How a refusal is worded for the client. Names that people wrote go in the reply, and not the log.
import error { Error }
import json { Json, RawJson }
import server/http
import ./piece { Flaw }
import ./plan { Conflict, Plan }
import ./tour { Refusal }

// The library's `error` and `code`, and a field for each thing that the refusal is about. A
// sentence can also have one of those in it, by naming it in braces.
pub fn respond(request: http.Request, e: Error) -> http.Response {
  (sentence, values) = e.sentence() else return http.json_errors(request, e)
  var message: Text = sentence
  for (field, value) in values { message = message.replace("\{{field}}", value) }

  var body = json.object().put("error", message).put("code", e.client_code())
  for (field, value) in values { body = body.put(field, value) }
  for field, value in attached_fields(e) { body = body.put(field, value) }
  http.json(e.status, body.finish())
}

// A sentence's values are only text, so fields of other types travel as an attached JSON object.
fn with_fields<T: Json>(take e: Error, fields: T) -> Error {
  error.with_attachment(e, "fields", json.encode(fields).into_bytes())
}

fn attached_fields(e: Error) -> Map<Text, RawJson> {
  (_, fields) = e.attachments().first_where(((name, _)) => name == "fields") else return Map()
  json.decode<Map<Text, RawJson>>(fields) catch _ { panic("`with_fields` is given a record") }
}

pub fn bad_request(code: Literal, sentence: Literal, values: [(Text, Text)] = []) -> Error {
  error.with_sentence(error.bad_request(code: "{code}"), sentence, values)
}

pub fn hidden_character(field: Str, found: Char) -> Error {
  bad_request("hidden_character", `{field}: can't have the hidden character {character}`, [
    ("field", field),
    ("character", "U+{Int(found).hex(4).upper_ascii()}"),
  ])
}

pub fn of_flaw(flaw: Flaw) -> Error {
  match flaw {
    :no_roles => bad_request("no_roles", "A piece needs a role.")
    :too_many_roles => bad_request("too_many_roles", "A piece can have at most 40 roles.")
    :too_many_passages => bad_request("too_many_passages", "A piece can have at most 500 passages.")
    :repeated_role(role) =>
      bad_request("repeated_role", "Two roles have this name.", [("role", role)])
    :dancer_in_two_roles(role) =>
      bad_request("dancer_in_two_roles", "This role's dancer has another.", [("role", role)])
    :repeated_passage(passage) =>
      bad_request("repeated_passage", "Two passages have this name.", [("passage", passage)])
    :unknown_partner(passage, other) =>
      bad_request("unknown_partner", "A partner has to name a passage.", pair(passage, other))
    :own_partner(passage) =>
      bad_request("own_partner", "A passage can't partner itself.", [("passage", passage)])
    :overlap(passage, other) =>
      bad_request("overlap", "A role's passages can't overlap.", pair(passage, other))
    :partners_never_meet(passage, other) => bad_request(
      "partners_never_meet",
      "Partners have to be on stage together.",
      pair(passage, other),
    )
  }
}

fn pair(passage: Str, other: Str) -> List<(Text, Text)> {
  [("passage", passage), ("other_passage", other)]
}

pub fn conflict(code: Literal, sentence: Literal, values: [(Text, Text)] = []) -> Error {
  error.with_sentence(error.conflict(code: "{code}"), sentence, values)
}

pub fn of_change(plan: Plan, refusal: Refusal) -> Error {
  match refusal {
    :unknown_role(role) =>
      bad_request("unknown_role", "The piece has no such role.", [("role", role)])
    :unknown_passage(passage) =>
      bad_request("unknown_passage", "The piece has no such passage.", [("passage", passage)])
    :repeated_passage(passage) =>
      bad_request("repeated_passage", "This passage is decided twice.", [("passage", passage)])
    :already_removed => conflict("already_removed", "That role has already been removed.")
    :already_in_cast => conflict("already_in_cast", "That role is already in the cast.")
    :last_role => conflict("last_role", "A touring copy has to keep one role.")
    :role_not_removed(at) => conflict(
      "role_not_removed",
      "This passage's role is still in the cast.",
      [("passage", plan.passage(at).name)],
    )
    :conflict(found) => of_conflict(plan, found)
  }
}

fn of_conflict(plan: Plan, found: Conflict) -> Error {
  refusal = conflict(found.obstacle.code(), "This role's dancer couldn't dance this passage.", [
    ("passage", plan.passage(found.at).name),
    ("role", plan.piece.role_of(found.dancer)),
  ])

  with_fields(refusal, found.obstacle.details())
}
