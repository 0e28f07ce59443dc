// What the scenes in this folder share. A scene runs the real server beside an empty database, on a
// simulated network and clock.
import json { Json }
import sql
import server/db { Schema }
import server/scenarios { Reply, TestClient, as_user, wait }
import server/test_db
import ../database
import ../main
import ../piece { Passage, Role, Script }
import ../plan { Abilities }
import ../samples { passage }

// ## The server and its database

const admin_token: Str = "the admin's token for tests"

pub fn with_server(scene: fn()) {
  with_upgraded_server(database.Migrations.steps.size, [], scene)
}

// The database has had only the first migrations, and then these inserts. The server runs the rest.
pub fn with_upgraded_server(migrations: Size, inserts: [Sql], scene: fn()) {
  steps = database.Migrations.steps[..migrations]
  test_db.run(main.main, steps, settings: ["ADMIN_TOKEN={admin_token}"], inserts: inserts, scene)
}

// Sends a statement straight to the database. Its transaction commits after `held`.
pub fn run_sql(statement: sql.Statement, held: Duration = 0s) {
  with db.Pool = db.new_pool(), db.Db = test_db.of_scene() {
    db.transaction_no_retry(tx => {
      _ = tx.execute_and_count(statement)
      wait(held)
    })
  }
}

// Earlier builds saved what a dancer stated, and left their copies as they were. This does the same
// for every dancer, so a copy may then hold a passage that no longer fits and isn't marked as lost.
pub fn restate_as_earlier_builds_did(assignment: sql.Fragment<Abilities>) {
  run_sql("update abilities set {assignment}")
}

// ## Accounts

pub fn with_token(name: Str, token: Str) -> TestClient {
  as_user(name).with_header("authorization", "Bearer {token}")
}

pub fn director() -> TestClient { with_token("director", admin_token) }

pub data Dancer { id: Int, client: TestClient }

pub fn add_account(name: Str, rank: Str = "dancer") -> Dancer {
  body = json.object().put("name", name).put("rank", rank).finish()
  id = director().post("/accounts", body).int_at("id")
  token = director().post("/accounts/{id}/token", "").text_at("token")
  Dancer { id, client: with_token(name, token) }
}

// Dancers 1 to 4. The first is the admin, since a director may dance too.
pub fn add_four_dancers() -> List<Dancer> {
  [Dancer { id: 1, client: director() }, add_account("Bo"), add_account("Cy"), add_account("Dee")]
}

pub const withdrawn: Int?? = some(none)

// A limit that's none is left out of the request, and one that's `withdrawn` is sent as null.
pub fn Dancer.states(
  self,
  crossing_seconds: Int,
  skills: List<Text> = [],
  rest: Int?? = none,
  limit: Int?? = none,
) -> Reply {
  var body = json.object().put("skills", skills).put("crossing_seconds", crossing_seconds)
  if rest is some(seconds) { body = body.put("rest_seconds", seconds) }
  if limit is some(seconds) { body = body.put("max_stage_seconds", seconds) }
  @client.put("/me/abilities", body.finish())
}

// The same, from a whole record, so it withdraws any limit that the record lacks.
pub fn Dancer.states_exactly(self, stated: Abilities) -> Reply {
  skills: List<Text> = stated.skills.map(skill => copy skill)
  @states(
    stated.crossing_seconds,
    skills,
    some(stated.rest_seconds),
    some(stated.max_stage_seconds),
  )
}

pub fn Dancer.cues(self, tour_id: Int) -> List<Text> {
  sheet = @client.get("/tours/{tour_id}/sheet")
  List.filled_by(sheet.int_at("cues.size"), i => sheet.text_at("cues.{i}.passage"))
}

// ## What a director does

pub fn add_piece(script: Script) -> Int {
  director().post("/pieces", json.encode(script)).int_at("id")
}

pub fn add_tour(piece_id: Int, name: Str = "Spring") -> Int {
  director()
    .post("/tours", json.object().put("piece_id", piece_id).put("name", name).finish())
    .int_at("id")
}

pub fn show(tour_id: Int) -> Reply { director().get("/tours/{tour_id}") }

pub fn remove(tour_id: Int, role: Str, by: TestClient = director()) -> Reply {
  by.post("/tours/{tour_id}/removals", json.object().put("role", role).finish())
}

pub fn bring_back(tour_id: Int, role: Str, by: TestClient = director()) -> Reply {
  by.post("/tours/{tour_id}/returns", json.object().put("role", role).finish())
}

pub fn decide(tour_id: Int, decisions: [Text]) -> Reply {
  director().post("/tours/{tour_id}/decisions", `{"decisions":[` + decisions.join(",") + "]}")
}

pub fn mark(passage_name: Str, outcome: Str) -> Text {
  json.object().put("passage", passage_name).put("outcome", outcome).finish()
}

pub fn give(passage_name: Str, role: Str) -> Text {
  json.object().put("passage", passage_name).put("outcome", "reassigned").put("role", role).finish()
}

pub fn add_tour_without_moon(piece_id: Int) -> Int {
  id = add_tour(piece_id)
  expect remove(id, "Moon").status() == 200
  id
}

// ## Reading a reply

// The parts of a copy's reply that say who dances what.
pub data Printed { running_sheets: List<PrintedSheet>, unfilled: List<PrintedUnfilled> }

pub data PrintedSheet { role: Text, cues: List<PrintedCue> }
pub data PrintedCue { passage: Text }
pub data PrintedUnfilled { passage: Text, lost_by: Text? }
Printed is Json
PrintedUnfilled is Json { null_is_none = false }

pub fn Printed.of(view: Reply) -> Printed { json.decode<Printed>(view.body) }

// The role whose sheet has each passage.
pub fn Printed.danced(self) -> Map<Text, Text> {
  Map.of_pairs(
    @running_sheets.flat_map(sheet => sheet.cues.map(cue => (copy cue.passage, copy sheet.role)))
  )
}

// The role that each passage is `lost_by`.
pub fn Printed.lost(self) -> Map<Text, Text> {
  Map.of_pairs(@unfilled.filter_map(listed => (copy listed.passage, copy try listed.lost_by)))
}

// Such as "Sea: moonrise swell | Wind: pull gust".
pub fn running_order(view: Reply) -> Text {
  Printed.of(view).running_sheets
    .map(sheet => "{sheet.role}: {sheet.cues.map(cue => copy cue.passage).join(" ")}")
    .join(" | ")
}

// Such as "Wind: glide gust | whirl lost by Wind". What's unfilled comes after the sheets.
pub fn standing(view: Reply) -> Text {
  unfilled = Printed.of(view).unfilled.map(listed => {
    role = listed.lost_by else return "{listed.passage} unfilled"
    "{listed.passage} lost by {role}"
  })

  ([running_order(view)] + unfilled).join(" | ")
}

// What stops the Wind from taking each unfilled passage, as JSON.
pub fn obstacles(view: Reply) -> List<Text> {
  List.filled_by(view.int_at("unfilled.size"), i => {
    view.json_at("unfilled.{i}.candidates.0").trim_prefix(`{"role":"Wind",`).trim_suffix("}")
  })
}

// The reply to a restating that cost these passages, each with the id of its copy.
pub fn told_of(lost: [(Int, Text)]) -> Text {
  listed = lost.first_items(100).map(((id, name)) => {
    json.object().put("tour_id", id).put("passage", name).finish()
  })

  `{"lost_count":` + "{lost.size}" + `,"lost":[` + listed.join(",") + "]}"
}

// ## Pieces for three dancers

// Ann dances the Moon, Bo the Sea and Cy the Wind.
pub data Company { ann: Dancer, bo: Dancer, cy: Dancer }

// Their ids are 2, 3 and 4, and they have stated nothing.
pub fn add_accounts() -> Company {
  Company { ann: add_account("Ann"), bo: add_account("Bo"), cy: add_account("Cy") }
}

pub fn add_company() -> Company {
  company = add_accounts()
  expect company.ann.states(20, ["spin", "tilt", "wheelie"]).status() == 200
  expect company.bo.states(30, ["spin", "tilt"]).status() == 200
  expect company.cy.states(15, ["tilt"]).status() == 200
  company
}

pub fn Company.tides(self) -> Script {
  moon = [
    passage("moonrise", 0, 40, :left, :right, ["spin"]),
    passage("pull", 80, 120, :right, :right, ["tilt"], partners: ["swell"]),
    passage("eclipse", 200, 240, :left, :left, ["wheelie"], partners: ["gust"]),
  ]

  Script {
    title: "Tides",
    roles: [
      Role { name: "Moon", dancer_id: @ann.id, passages: moon },
      Role { name: "Sea", dancer_id: @bo.id, passages: [passage("swell", 70, 130)] },
      Role { name: "Wind", dancer_id: @cy.id, passages: [passage("gust", 190, 240)] },
    ],
  }
}

pub const order_without_moon: Str = "Sea: moonrise swell | Wind: pull gust"

pub fn Company.tour_without_moon(self) -> Int {
  id = add_tour(add_piece(@tides()))
  expect running_order(remove(id, "Moon")) == order_without_moon
  id
}

// Nobody can take the Moon's "pull", since Bo has stated nothing and Cy lacks its skill.
pub fn add_unfillable_piece() -> Int {
  company = add_accounts()
  expect company.cy.states(10).status() == 200
  pull = passage("pull", 0, 40, skills: ["tilt"])
  roles = [
    Role { name: "Moon", dancer_id: company.ann.id, passages: [pull] },
    Role { name: "Sea", dancer_id: company.bo.id, passages: [] },
    Role { name: "Wind", dancer_id: company.cy.id, passages: [passage("gust", 300, 360)] },
  ]

  add_piece(Script { title: "Pull", roles })
}

// ## Pieces for one dancer and the admin

// The admin dances the Moon, which has these passages. Cy dances the Wind.
pub fn Dancer.add_duet(
  self,
  moon: List<Passage>,
  wind: List<Passage> = [passage("gust", 400, 420)],
) -> Int {
  add_piece(Script {
    title: "Duet",
    roles: [
      Role { name: "Moon", dancer_id: 1, passages: moon },
      Role { name: "Wind", dancer_id: @id, passages: wind },
    ],
  })
}

pub fn glide_and_whirl() -> List<Passage> {
  [passage("glide", 0, 30, :left, :right), passage("whirl", 40, 100, skills: ["spin"])]
}

pub const gust: Passage = passage("gust", 100, 160)

// Cy states these limits, and then a director makes a copy and removes the Moon.
pub fn Dancer.tour_with(self, moon: List<Passage>, rest: Int?? = none, limit: Int?? = none) -> Int {
  expect @states(10, [], rest, limit).status() == 200
  add_tour_without_moon(@add_duet(moon, [gust]))
}
