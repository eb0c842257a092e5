// The steps of a design or a cloth, their sheets, and a cell's history.
import server/scenarios { TestClient }
import ../sample
import ./helpers { add_cloth, hire, map_at, save, with_flower }

test "a design and its cloth list the bath order's steps" with scenarios {
  with_flower((ann, workshop, design) => {
    (adi, _) = hire(ann, workshop, "adi", "artisan")
    for path in [copy design, add_cloth(adi, design)] {
      listed = adi.get("{path}/steps")
      expect listed.text_at("version") == adi.get(design).text_at("version")
      expect listed.json_at("steps")
        == `[{"step":1,"action":"wax","layer":"petals.txt"},`
          + `{"step":2,"action":"dye","dye":"yellow"},`
          + `{"step":3,"action":"wax","layer":"heart.txt"},`
          + `{"step":4,"action":"remove","layer":"tips.txt"},`
          + `{"step":5,"action":"dye","dye":"indigo"}]`
    }

    save(ann, design, "baths.txt", "# Nothing yet\ncloth white")
    expect adi.get("{design}/steps").json_at("steps") == "[]"
  })
}

test "an inconsistent design has no sheets, and a cloth keeps its own" with scenarios {
  with_flower((ann, _, design) => {
    cloth = add_cloth(ann, design)
    routes = ["steps", "steps/4", "steps/5", "cells/2/5"]
    first = routes.map(route => ann.get("{design}/{route}").body)
    expect ann.delete("{design}/files/tips.txt").status() == 204
    for at, route in routes {
      refused = ann.get("{design}/{route}")
      expect refused.status() == 409 and refused.text_at("error") == "inconsistent"
      expect ann.get("{cloth}/{route}").body == first[at]
    }

    expect ann.delete(design).status() == 204
    expect routes.map(route => ann.get("{cloth}/{route}").body) == first
  })
}

test "a step's sheet shows its work, and the cloth that it leaves" with scenarios {
  with_flower((ann, _, design) => {
    for path in [copy design, add_cloth(ann, design)] {
      fourth = ann.get("{path}/steps/4")
      expect fourth.text_at("version") == ann.get(design).text_at("version")
      expect fourth.int_at("step") == 4 and fourth.int_at("cells") == 4
      expect fourth.text_at("action") == "remove" and fourth.text_at("layer") == "tips.txt"
      expect map_at(fourth, "work")
        == "1.......2 / .---#---. / .-------. / .#-----#. / .-------. / .---#---. / 3........"
      expect map_at(fourth, "wax")
        == "1.......2 / .-------. / .--###--. / .-#####-. / .--###--. / .-------. / 3........"
      expect map_at(fourth, "colors")
        == "1.......2 / .yyywyyy. / .yywwwyy. / .wwwywww. / .yywwwyy. / .yyywyyy. / 3........"
      expect fourth.json_at("legend")
        == `[{"letter":"y","color":"yellow"},{"letter":"w","color":"white"}]`

      expect map_at(ann.get("{path}/steps/3"), "work")
        == "1.......2 / .-------. / .-------. / .---#---. / .-------. / .-------. / 3........"
      last = ann.get("{path}/steps/5")
      expect last.int_at("cells") == 24 and last.text_at("dye") == "indigo"
      expect map_at(last, "colors") == sample.flower()["chart.txt"].lines()[5..].join(" / ")
      for step in ["0", "6", "-1", "last"] { expect ann.get("{path}/steps/{step}").status() == 404 }
    }
  })
}

// Takes `white + yellow = yellow` out of the flower's dye table.
fn forget_yellow(designer: TestClient, workshop: Str) {
  dyes = sample.flower()["dyes.txt"].replace("white + yellow = yellow\n", "")
  save(designer, workshop, "dyes.txt", dyes)
}

test "a sheet shows an unknown cell as ?, and still counts it as work" with scenarios {
  with_flower((ann, workshop, design) => {
    cloth = add_cloth(ann, design)
    before = ann.get("{cloth}/steps/5").body
    forget_yellow(ann, workshop)
    last = ann.get("{design}/steps/5")
    expect last.int_at("cells") == 24
    expect map_at(last, "colors")
      == "1.......2 / .???b???. / .??www??. / .bww?wwb. / .??www??. / .???b???. / 3........"
    expect last.json_at("legend")
      == `[{"letter":"b","color":"blue"},{"letter":"w","color":"white"}]`
    expect ann.get("{cloth}/steps/5").body == before
  })
}

test "a cell's history has its wax and its color after each step" with scenarios {
  with_flower((ann, _, design) => {
    for path in [copy design, add_cloth(ann, design)] {
      cell = ann.get("{path}/cells/2/5")
      expect cell.text_at("version") == ann.get(design).text_at("version")
      expect cell.text_at("intended") == "blue"
      expect cell.json_at("steps")
        == `[{"step":1,"action":"wax","layer":"petals.txt","waxed":true,"color":"white"},`
          + `{"step":2,"action":"dye","dye":"yellow","waxed":true,"color":"white"},`
          + `{"step":3,"action":"wax","layer":"heart.txt","waxed":true,"color":"white"},`
          + `{"step":4,"action":"remove","layer":"tips.txt","waxed":false,"color":"white"},`
          + `{"step":5,"action":"dye","dye":"indigo","waxed":false,"color":"blue"}]`
      for place in ["1/1", "2/1", "9/2", "0/5", "-2/5", "2/301", "2/x", "{"9".repeat(30)}/5"] {
        expect ann.get("{path}/cells/{place}").status() == 404
      }
    }
  })
}

test "a cell's history shows from which step it's unknown" with scenarios {
  with_flower((ann, workshop, design) => {
    cloth = add_cloth(ann, design)
    before = ann.get("{cloth}/cells/2/2").body
    forget_yellow(ann, workshop)
    cell = ann.get("{design}/cells/2/2")
    expect cell.json_at("steps.0").ends_with(`"waxed":false,"color":"white"}`)
    for at in 1..5 {
      expect cell.json_at("steps.{at}")
        .ends_with(`"waxed":false,"missing":{"cloth":"white","dye":"yellow"}}`)
    }

    expect ann.get("{cloth}/cells/2/2").body == before
  })
}
