// Names and skills that have a hidden character.
import json
import unicode
import server/scenarios { Reply }
import ../samples { passage }
import ./helpers {
  add_account, add_accounts, add_company, add_piece, add_tour, bring_back, decide, director, give,
  mark, remove, run_sql, show, standing, with_server,
}

with scenarios

fn expect_hidden(refusal: Reply, field: Str, code: Str) {
  expect refusal.status() == 400 and refusal.text_at("field") == field
  expect refusal.text_at("error").contains(code)
}

// Whether a character is refused in a new name, and in a new skill.
fn is_refused(c: Char, is_skill: Bool) -> Bool {
  match unicode.category(c).label {
    "Cc" => true
    "Zs" | "Zl" | "Zp" | "Cf" => is_skill and not [0x20, 0x200c, 0x200d].has(Int(c))
    else => false
  }
}

test "a skill with a hidden character is refused, with its code, and nothing is saved" {
  with_server(() => {
    company = add_company()
    id = company.tour_without_moon()
    (stated, view) = (company.cy.client.get("/me").body, show(id).body)
    tides = json.encode(company.tides())

    // These are written as in JSON.
    refused = [
      (`["tilt\u200b"]`, "U+200B"),
      (`["side\u00a0tilt"]`, "U+00A0"),
      (`["ti\u00adlt"]`, "U+00AD"),
      (`["ti\u0085lt"]`, "U+0085"),
      (`["tilt\u00a0"]`, "U+00A0"),
      (`["tilt\udb40\udc01"]`, "U+E0001"),
    ]

    for (skills, code) in refused {
      abilities = `{"crossing_seconds":90,"skills":` + skills + "}"
      expect_hidden(company.cy.client.put("/me/abilities", abilities), "skills[0]", code)
      in_piece = director().post("/pieces", tides.replace(`["tilt"]`, skills))
      expect_hidden(in_piece, "roles[0].passages[1].skills[0]", code)
    }

    expect company.cy.client.get("/me").body == stated and show(id).body == view
    expect director().get("/pieces").int_at("items.size") == 1

    for skill in ["side tilt", "fußarbeit", "κύκλος", "چرخ\u{200c}زدن"] {
      expect company.cy.states(15, [skill]).status() == 200
      expect director().post("/pieces", tides.replace("tilt", skill)).status() == 201
    }
  })
}

test "the refusal of a hidden character says where it is, and which" {
  with_server(() => {
    refusal = add_accounts().cy.states(10, ["tilt", "spin\u{200b}"])
    expect refusal.status() == 400
    expect refusal.body
      == `{"error":"skills[1]: can't have the hidden character U+200B","code":"hidden_character",`
        + `"field":"skills[1]","character":"U+200B"}`
  })
}

test "a new name with a control character is refused, with its code" {
  with_server(() => {
    tides = add_company().tides()
    piece_id = add_piece(tides)
    name = "Mo\u{85}on"
    account = json.object().put("name", name).put("rank", "dancer").finish()
    expect_hidden(director().post("/accounts", account), "name", "U+0085")
    tour = json.object().put("piece_id", piece_id).put("name", name).finish()
    expect_hidden(director().post("/tours", tour), "name", "U+0085")

    places = [
      ("Tides", "title"),
      ("Sea", "roles[1].name"),
      ("eclipse", "roles[0].passages[2].name"),
    ]
    for (was, field) in places {
      refusal = director().post("/pieces", json.encode(tides).replace(was, name))
      expect_hidden(refusal, field, "U+0085")
    }

    counts =
      ["/accounts", "/pieces", "/tours"].map(list => director().get(list).int_at("items.size"))
    expect counts == [4, 1, 0]
  })
}

test "wherever a name or a skill is added, just the hidden characters are refused" {
  set_time_limit(120s)
  var unseen = List<Char>()
  for code in 0..=0x10_ffff {
    c = Char.of(u32(code)) else continue
    if ["Cc", "Cf", "Zs", "Zl", "Zp"].has(unicode.category(c).label) { unseen.push(c) }
  }

  with_server(() => {
    script = samples.script([[passage("solo", 0, 10, skills: ["spin", "tilt"])]])
    piece = json.encode(script)
    _ = add_piece(script)
    abilities = `{"skills":["spin","tilt"],"crossing_seconds":5}`
    places = [
      ("/accounts", `{"name":"Ann","rank":"dancer"}`, "Ann", "name"),
      ("/tours", `{"piece_id":1,"name":"Spring"}`, "Spring", "name"),
      ("/pieces", piece[..], "Tides", "title"),
      ("/pieces", piece[..], "role 1", "roles[0].name"),
      ("/pieces", piece[..], "solo", "roles[0].passages[0].name"),
      ("/pieces", piece[..], "tilt", "roles[0].passages[0].skills[1]"),
      ("/me/abilities", abilities, "tilt", "skills[1]"),
    ]

    for c in unseen {
      for i, (path, body, word, field) in places {
        // One that's refused goes at the start, in the middle or at the end.
        is_hidden = is_refused(c, is_skill: word == "tilt")
        at = if is_hidden { [0, 2, word.size][(Int(c) + i) % 3] } else { 2 }
        sent = body.replace(json.quote(word), json.quote("{word[..at]}{c}{word[at..]}"))
        is_put = path == "/me/abilities"
        reply = if is_put { director().put(path, sent) } else { director().post(path, sent) }
        if is_hidden {
          expect_hidden(reply, field, "U+{Int(c).hex(4).upper_ascii()}")
        } else {
          expect reply.status() == if is_put { 200 } else { 201 }
        }
      }
    }
  })
}

test "a body that can't be searched for hidden characters is refused, with the field at fault" {
  with_server(() => {
    for names in [`"name":"Ann","name":"A\u0085nn"`, `"name":"\ud800"`] {
      refusal = director().post("/accounts", `{"rank":"dancer",` + names + "}")
      expect refusal.status() == 400 and refusal.text_at("field") == "name"
    }
  })
}

test "what was saved with hidden characters can still be read, copied, removed and decided" {
  (role, solo, skill) = ("Mo\u{85}on", "so\u{85}lo", "tilt\u{200b}")
  with_server(() => {
    cy = add_account("Cy")
    var script = samples.script([[passage(solo, 0, 10, skills: [skill])], []])
    script.title = role
    script.roles[0].name = role
    run_sql("insert into piece (title, script) values ({role}, {json.AsText(script)})")
    run_sql("insert into abilities values ({cy.id}, array[{skill}::text], 10)")
    run_sql("update account set name = {role} where id = {cy.id}")
    _ = add_tour(1)
    run_sql("update tour set name = {role}")

    expect director().get("/pieces/1").json_at("roles") == json.encode(script.roles)
    expect director().get("/pieces").text_at("items.0.title") == role
    expect director().get("/tours").text_at("items.0.name") == role
    expect director().get("/accounts").text_at("items.1.name") == role
    expect cy.client.get("/me").text_at("skills.0") == skill

    expect decide(1, [give(solo, role)]).text_at("code") == "role_not_removed"
    expect standing(remove(1, role)) == "role 2: {solo}"
    expect standing(decide(1, [mark(solo, "unfilled")])) == "role 2:  | {solo} unfilled"
    expect standing(decide(1, [give(solo, "role 2")])) == "role 2: {solo}"
    expect cy.states(10, ["tilt"]).status() == 200
    expect standing(show(1)) == "role 2:  | {solo} lost by role 2"
    expect standing(bring_back(1, role)) == "{role}: {solo} | role 2: "
  })
}
