import csv
import server/scenarios { TestClient, wait }
import ./client { add_key, add_project, dominators, four_rows, row, sign_up, upload }
import ./main

with scenarios

test "the dominators follow the rows that uploads add" {
  scenarios.run(main.main, () => {
    ann = sign_up("ann")
    project = add_project(ann)
    (build, _) = add_key(ann, project)
    expect ann.get("{project}/dominators").json_at("dominators") == "[]"

    upload(build, project, [
      row("m4", "AOR", ""),
      row("m3", "AOR", "a b"),
      row("m2", "ROR", "a"),
      row("m1", "LCR", "a"),
    ])
    expect ann.get("{project}/dominators").json_at("dominators")
      == `[{"mutant":"m1","operator":"LCR","kills":1}]`

    upload(build, project, [row("m1", "LCR", "c"), row("m4", "AOR", "b c")])
    expect build.get("{project}/dominators").json_at("dominators")
      == `[{"mutant":"m2","operator":"ROR","kills":1},{"mutant":"m4","operator":"AOR","kills":2}]`
  })
}

test "names are compared exactly, and the dominators are listed in byte order" {
  scenarios.run(main.main, () => {
    ann = sign_up("ann")
    project = add_project(ann)
    upload(ann, project, [
      row("m2", "AOR", "adds"),
      row("é", "AOR", "sums"),
      row("m10", "AOR", "Adds"),
      client.Row { mutant: "M2", operator: "aor", killed_by: ["adds "] },
    ])

    expect ann.get(project).body == `{"revision":1,"mutants":4,"operators":2,"tests":4,"kills":4}`
    expect dominators(ann, project) == ["M2", "m10", "m2", "é"]
  })
}

// AOR scores 2 of 2, LCR 0 of 1 and ROR 1 of 3, so the full score is 0.5.
fn three_operators() -> List<client.Row> {
  [
    row("a1", "AOR", "a"),
    row("a2", "AOR", "a b"),
    row("l1", "LCR", ""),
    row("r1", "ROR", "b"),
    row("r2", "ROR", ""),
    row("r3", "ROR", ""),
  ]
}

test "a larger tolerance takes fewer operators" {
  scenarios.run(main.main, () => {
    ann = sign_up("ann")
    project = add_project(ann)
    upload(ann, project, three_operators())
    for (tolerance, operators) in [
      ("0", `["AOR","LCR","ROR"]`),
      ("0.099999", `["AOR","LCR","ROR"]`),
      ("0.1", `["AOR","ROR"]`),
      ("0.17", `["ROR"]`),
      ("1", `["LCR"]`),
    ] {
      expect ann.get("{project}/subset?tolerance={tolerance}").json_at("operators") == operators
    }

    reply = ann.get("{project}/subset?tolerance=0.17")
    expect reply.json_at("predicted") == `{"mutants":3,"killed":1,"score":0.333333}`
    expect reply.json_at("full") == `{"mutants":6,"killed":3,"score":0.500000}`
  })
}

test "a subset needs some mutants, and a tolerance from 0 to 1" {
  scenarios.run(main.main, () => {
    ann = sign_up("ann")
    project = add_project(ann)
    reply = ann.get("{project}/subset?tolerance=0.1")
    expect reply.status() == 409 and reply.text_at("error") == "no_mutants"

    upload(ann, project, three_operators())
    expect ann.get("{project}/subset").status() == 400
    for tolerance in ["", "-0.1", "1.000001", "5%25", "NaN", "0.0000001"] {
      expect ann.get("{project}/subset?tolerance={tolerance}").status() == 400
    }
  })
}

// Returns the suggested operators and the counts of dominators, as JSON.
fn counted(client: TestClient, project: Str, tolerance: Str) -> (Text, Text) {
  reply = client.get("{project}/subset?tolerance={tolerance}&show=dominators")
  (reply.json_at("operators"), reply.json_at("dominators"))
}

test "showing the dominators adds their counts to a subset, and changes nothing else" {
  scenarios.run(main.main, () => {
    ann = sign_up("ann")
    project = add_project(ann)
    upload(ann, project, four_rows())
    path = "{project}/subset?tolerance=0.05"

    // Either request may be the one that finds the subset.
    _ = ann.get("{path}{each("", "&show=dominators")}")
    wait(1s)
    plain = ann.get(path).body
    wait(1s)

    expect counted(ann, project, "0.05") == (`["ROR"]`, `{"total":1,"kept":1}`)
    expect not plain.contains("dominators") and ann.get(path).body == plain
    expect ann.get("{path}&show=dominators").body
      == plain.trim_suffix("}") + `,"dominators":{"total":1,"kept":1}}`
  })
}

test "a subset can match the score and keep no dominator" {
  scenarios.run(main.main, () => {
    ann = sign_up("ann")
    project = add_project(ann)
    upload(ann, project, [
      row("a1", "AOR", "adds"),
      row("a2", "AOR", "sums"),
      row("a3", "AOR", ""),
      row("a4", "AOR", ""),
      row("r1", "ROR", "adds sums"),
      row("r2", "ROR", ""),
    ])
    expect counted(ann, project, "0") == (`["ROR"]`, `{"total":2,"kept":0}`)
  })
}

test "a dominator is kept by a mutant that isn't the one reported, and counts once" {
  scenarios.run(main.main, () => {
    ann = sign_up("ann")
    project = add_project(ann)
    upload(ann, project, [
      row("a1", "AOR", "adds"),
      row("a2", "AOR", "sums"),
      row("r1", "ROR", "adds"),
      row("r2", "ROR", ""),
      row("r3", "ROR", ""),
    ])
    expect counted(ann, project, "0.5") == (`["AOR"]`, `{"total":2,"kept":2}`)
    expect counted(ann, project, "0.3") == (`["ROR"]`, `{"total":2,"kept":1}`)
    expect counted(ann, project, "0") == (`["AOR","ROR"]`, `{"total":2,"kept":2}`)
    expect ann.get("{project}/dominators").json_at("dominators")
      == `[{"mutant":"a1","operator":"AOR","kills":1},{"mutant":"a2","operator":"AOR","kills":1}]`
  })
}

test "the counts need some mutants, and are 0 if they all survive" {
  scenarios.run(main.main, () => {
    ann = sign_up("ann")
    project = add_project(ann)
    reply = ann.get("{project}/subset?tolerance=0&show=dominators")
    expect reply.status() == 409 and reply.text_at("error") == "no_mutants"

    upload(ann, project, [row("m1", "AOR", ""), row("m2", "ROR", ""), row("m3", "ROR", "")])
    expect counted(ann, project, "0") == (`["AOR"]`, `{"total":0,"kept":0}`)
  })
}

test "only the dominators can be shown, and only to the project's owner and keys" {
  scenarios.run(main.main, () => {
    (ann, bo) = (sign_up("ann"), sign_up("bo"))
    project = add_project(ann)
    (build, _) = add_key(ann, project)
    upload(ann, project, four_rows())
    expect ann.get("{project}/subset?show=dominators").status() == 400
    for show in ["", "=", "=Dominators", "=dominators&show=dominators", "=&show=dominators"] {
      expect ann.get("{project}/subset?tolerance=0.05&show{show}").status() == 400
    }

    expect counted(build, project, "0.05") == counted(ann, project, "0.05")
    question = "subset?tolerance=0.05&show=dominators"
    (hidden, missing) = (bo.get("{project}/{question}"), bo.get("/projects/none/{question}"))
    expect hidden.status() == 404 and missing.status() == 404 and hidden.body == missing.body
  })
}

data SheetRow is csv.Csv { mutant: Text, operator: Text }

test "the sheet has the current dominators, and none of its cells is a formula" {
  scenarios.run(main.main, () => {
    ann = sign_up("ann")
    project = add_project(ann)
    expect ann.get("{project}/dominators.csv").body == "\u{feff}mutant,operator\r\n"

    upload(ann, project, [
      row("007", "AOR", "a"),
      row("=1+1", "ROR", "b"),
      row("f(x, \"é\")\n", "LCR", "c"),
      row("subsumed", "AOR", "a b"),
    ])
    reply = ann.get("{project}/dominators.csv")
    expect reply.header("content-type") == "text/csv; charset=utf-8"
    expect reply.header("content-disposition").contains("dominators.csv")
    expect csv.decode<SheetRow>(reply.body, ',') == [
      SheetRow { mutant: "007", operator: "AOR" },
      SheetRow { mutant: "'=1+1", operator: "ROR" },
      SheetRow { mutant: "f(x, \"é\")\n", operator: "LCR" },
    ]
  })
}

test "the safe sheet also marks a sign after a separator, which the JSON answer doesn't" {
  scenarios.run(main.main, () => {
    ann = sign_up("ann")
    project = add_project(ann)
    (name, cell) = each(("f(a,-b)", "f(a,'-b)"), ("i;++i", "i;'++i"), ("'=1", "''=1"))
    upload(ann, project, [row(name, "AOR", "a")])
    sheet = csv.decode<SheetRow>(ann.get("{project}/dominators.csv").body, ',')
    expect sheet == [SheetRow { mutant: cell, operator: "AOR" }]
    expect ann.get("{project}/dominators").text_at("dominators.0.mutant") == name
  })
}

fn add_project_with_signs(owner: TestClient) -> Text {
  project = add_project(owner)
  upload(owner, project, [
    row("calc.c:7:f(a,-b)", "UOI", "a"),
    row("@app/sum.ts:3", "+ to -", "b"),
    row("'-b", `say "hi"`, "c"),
  ])

  project
}

test "the exact sheet has the names as they were uploaded, from the JSON's cached answer" {
  scenarios.run(main.main, () => {
    ann = sign_up("ann")
    project = add_project_with_signs(ann)
    computed_at = ann.get("{project}/dominators").text_at("computed_at")
    wait(1s)

    reply = ann.get("{project}/dominators.csv?names=exact")
    expect csv.decode<SheetRow>(reply.body, ',') == [
      SheetRow { mutant: "'-b", operator: `say "hi"` },
      SheetRow { mutant: "@app/sum.ts:3", operator: "+ to -" },
      SheetRow { mutant: "calc.c:7:f(a,-b)", operator: "UOI" },
    ]

    expect reply.body.starts_with("mutant,operator\r\n")
    expect reply.header("content-type") == "text/csv; charset=utf-8"
    expect ann.get("{project}/dominators").text_at("computed_at") == computed_at
  })
}

test "the sheet is safe unless the exact one is asked for, and both have the same access" {
  scenarios.run(main.main, () => {
    (ann, bo) = (sign_up("ann"), sign_up("bo"))
    project = add_project_with_signs(ann)
    (build, _) = add_key(ann, project)
    sheet = "{project}/dominators.csv"
    lines = [
      "\u{feff}mutant,operator",
      `"''-b","say ""hi"""`,
      `"'@app/sum.ts:3","'+ to -"`,
      `"calc.c:7:f(a,'-b)","UOI"`,
    ]

    for query in ["", "?names=safe"] {
      expect ann.get("{sheet}{query}").body == "{lines.join("\r\n")}\r\n"
    }

    for names in ["raw", "", "EXACT", "safe&names=exact"] {
      expect ann.get("{sheet}?names={names}").status() == 400
    }

    expect build.get("{sheet}?names=exact").body == ann.get("{sheet}?names=exact").body
    expect bo.get("{sheet}?names=exact").status() == 404
  })
}

// What CSV or a spreadsheet gives a meaning to, and a few characters that neither does.
const alphabet: List<Char> = "=+-@'\",;\t\r\n \\\u{0}\u{feff}é1f".char_list()

type Letter = Int where 0 <= it < 18
type Spelling = List<Letter> where 1 <= it.size <= 8

fn spell(spelling: Spelling) -> Text { spelling.map(letter => "{alphabet[letter]}").join("") }

// Whether a spreadsheet would run it, with any of the usual separators. -1 is just a number.
fn has_formula(cell: Str) -> Bool {
  cell.split_in(ascii_set(",;\t\r\n")).any(part => {
    part.get(0) is some('=' | '@') or (part.get(0) is some('+' | '-') and part.contains("f"))
  })
}

test "whatever the names, one sheet has them exactly and the other has no formula" (
  spellings: List<(Spelling, Spelling)>,
) {
  scenarios.run(main.main, () => {
    ann = sign_up("ann")
    project = add_project(ann)
    operators = Map.of(spellings, ((mutant, operator)) => (spell(mutant), spell(operator)))
    names = operators.keys().sorted()

    // Each mutant is killed by a test of its own, so they all dominate.
    upload(ann, project, names.map(name => {
      client.Row { mutant: name, operator: operators[name], killed_by: [name] }
    }))

    var table: List<List<Text>> = [["mutant", "operator"]]
    for name in names { table.push([name, operators[name]]) }
    expect csv.rows(ann.get("{project}/dominators.csv?names=exact").body, ',') == table

    safe = csv.rows(ann.get("{project}/dominators.csv").body, ',')
    expect safe.map(cells => cells.map(cell => csv.unescape_formula(cell))) == table
    expect not safe.any(cells => cells.any(cell => has_formula(cell)))
  })
}
