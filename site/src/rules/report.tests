import ./entries { Entry }
import ./results { Outcome, Results }
import ./vessels { Vessels }

const heading = "leg,place,verdict,leg_watts,body_c,coldest_toe_c\r\n"

fn untested(name: Name) -> Listed {
  Listed { id: "a", entry: Entry { name, vessels: Vessels {}, position: 1 } }
}

fn tested(name: Name) -> Listed {
  gaps = List.filled<results.Celsius?>(15, none)
  outcome = Outcome {
    finding: :too_close,
    leg_loss: -0.5,
    body: 41.0,
    coldest_toe: -0.1,
    down: gaps,
    up: gaps,
  }

  Listed { ..untested(name), results: Results { outcomes: List.filled(5, outcome) } }
}

test "only finished entries have lines, which are in the page's order" {
  expect text([]) == heading and text([untested("A")]) == heading

  lines = text([tested("C"), untested("A"), tested("B")]).lines()
  expect lines.size == 11
  expect lines[1] == "C,Ice,Too close to call,-0.50,41.0,-0.1"
  expect lines[10] == "B,Polar night,Too close to call,-0.50,41.0,-0.1"
}

test "a name can't be run as a formula" {
  name: Name = each("=1+1", "+A1", "-A1", "@SUM(A1)")
  expect csv.rows(text([tested(name)]), ',')[1][0] == "'{name}"
}

test "any name stays in its own cell" (name: Name) {
  rows = csv.rows(text([tested(name)]), ',')
  expect rows.size == 6 and rows.all(row => row.size == 6)
  expect rows[1][0] == name or (rows[1][0] == "'{name}" and "=+-@".has(name[0]))
}
