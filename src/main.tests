// These tests run the real main on a simulated machine.
import server/scenarios { CommandResult, run_command, start_command, write_file }
import ./relief/demo { demo_household, demo_tables }

const demo_report: [u8] = embed "../demo/report.txt"

// Runs a test's commands on a machine that has the demo's two files.
fn with_demo(scene: fn()) {
  scenarios.run(main, autostart: false, () => {
    write_file("tables", demo_tables)
    write_file("household", demo_household)
    scene()
  })
}

// Runs the command on the demo, with one piece of text changed in one of its files.
fn run_edited(file: Str, from: Str, to: Str) -> CommandResult {
  original = if file == "tables" { demo_tables } else { demo_household }
  write_file(file, original.replace(from, to))
  result = run_command("tables household")
  write_file(file, original)
  result
}

fn refusal(message: Str) -> CommandResult {
  CommandResult { exit_code: 1, stderr: "debt-relief: {message}\n" }
}

test "the demo's report is as recorded" with scenarios {
  with_demo(() => {
    expect run_command("tables household") == CommandResult { stdout: demo_report.utf8_lossy() }
  })
}

test "the demo is screened as JSON" with scenarios {
  with_demo(() => {
    screened =
      json.decode_strict<screening.Screening>(run_command("tables household --json").stdout)
    expect screened.total_owed == 31070.55
    expect screened.options.map(option => option.covered)
      == [16720.55, 14920.55, 17220.55, 14420.55]
  })
}

test "--client screens another member" with scenarios {
  with_demo(() => {
    output = run_command("tables household --json --client Ben").stdout
    expect json.decode_strict<screening.Screening>(output).options[0].covered == 6000
    expect run_command("tables household --client Rosa")
      == refusal(`client: "Rosa" isn't a member of the household`)
  })
}

test "a belonging that's marked must_keep is kept" with scenarios {
  with_demo(() => {
    savings = `"value": 1250`
    expect run_edited("household", savings, `"value": 1200`).stdout
      .contains("Savings account           1,200.00    300.00       900.00  could be sold\n")
    expect run_edited("household", savings, `"value": 1200, "must_keep": true`).stdout
      .contains("Savings account           1,200.00  1,200.00         0.00\n")
  })
}

test "a malformed file is refused, with the place of the mistake" with scenarios {
  with_demo(() => {
    expect run_edited("household", "8420.55", "-1")
      == refusal(`household: "debts[0].balance": can't be negative`)
    expect run_edited("household", "8420.55", "8420.555").exit_code == 1
    expect run_edited("household", "Visa card", `Visa\ncard`)
      == refusal(`household: "debts[0].name": must be one line of text, and not blank`)
    expect run_edited("tables", "covers", "cover").exit_code == 1
  })
}

// Runs the command on the demo, after adding a first procedure that has this cost.
fn run_with_cost(cost: Str) -> CommandResult {
  list = `"procedures": [`
  plan = `"name": "Plan", "covers": [], "unprotected_belongings": "kept"`
  run_edited("tables", list, "{list}\{{plan}, \"cost\": {cost}},")
}

test "a cost that's out of range is refused" with scenarios {
  with_demo(() => {
    expect run_with_cost(`{}`).exit_code == 0
    expect run_with_cost(`{"months": 600, "max_months": 600, "charge_percent": 50}`).exit_code == 0
    for cost in [
      `{"fee": -0.01}`,
      `{"months": -1}`,
      `{"months": 1.5}`,
      `{"max_months": 601}`,
      `{"charge_percent": -0.01}`,
      `{"charge_percent": 7.125}`,
    ] {
      expect (cost, run_with_cost(cost).exit_code) == (cost, 1)
    }

    expect run_with_cost(`{"months": 601}`)
      == refusal(`tables: "procedures[0].cost.months": must be from 0 to 600`)
    expect run_with_cost(`{"charge_percent": 50.01}`)
      == refusal(`tables: "procedures[0].cost.charge_percent": must be from 0 to 50`)
    expect run_with_cost(`{"months": 36, "max_months": 35}`)
      == refusal(`procedure "Plan", cost: max_months is below months`)
    expect run_with_cost(`{"months": 36, "priority": ["taxes"]}`) == refusal(
      `procedure "Plan", cost, priority: "taxes" isn't one of the kinds that the tables list for it`
    )
  })
}

test "spread_fee is true or false, and nothing else" with scenarios {
  with_demo(() => {
    for value in ["true", "false"] {
      expect run_with_cost("\{\"spread_fee\": {value}}").exit_code == 0
    }

    for value in ["3", "1", "0", "null", `"true"`, "[]"] {
      result = run_with_cost("\{\"spread_fee\": {value}}")
      expect (value, result.exit_code, result.stdout) == (value, 1, "")
      expect result.stderr.contains("procedures[0].cost.spread_fee")
    }
  })
}

// Returns each distinct name that a JSON file has before a colon.
fn keys_of(contents: [u8]) -> List<Text> {
  pieces: List<Text> = contents.utf8_lossy().split('"').map(piece => "{piece}")
  var keys = List<Text>()
  for at in 1..pieces.size {
    if pieces[at].starts_with(":") { keys.push_unique(pieces[at - 1]) }
  }

  keys
}

test "whichever field or owner is misspelled, the file is refused" with scenarios {
  with_demo(() => {
    file = each("tables", "household")
    keys = keys_of(if file == "tables" { demo_tables } else { demo_household })
    expect keys.has("kind") or keys.has("kinds")
    for key in keys {
      result = run_edited(file, "\"{key}\":", "\"{key}x\":")
      expect (key, result.exit_code, result.stdout) == (key, 1, "")
    }
  })
}

test "a field or an owner that's given twice is refused" with scenarios {
  with_demo(() => {
    expect run_edited("household", `"balance": 6000`, `"balance": 1, "balance": 6000`).exit_code
      == 1
    expect run_edited("household", `{"Ana": 100}`, `{"Ana": 40, "Ana": 100}`).exit_code == 1
  })
}

test "inconsistent input is refused" with scenarios {
  with_demo(() => {
    expect run_edited("household", "Credit union loan", "Visa card")
      == refusal(`debts: "Visa card" is listed twice`)
    expect run_edited("household", `"party": "Luis"`, `"party": "Lois"`)
      == refusal(`transaction with "Lois" on 2026-03-14: "Lois" isn't listed in members or others`)
  })
}

test "a missing file or operand exits with 2" with scenarios {
  with_demo(() => {
    expect run_command("tables x")
      == CommandResult { exit_code: 2, stderr: "debt-relief: \"x\": no such file or folder\n" }
    expect run_command("tables").exit_code == 2
  })
}

test "a reader that goes away ends the tool with 141" with scenarios {
  with_demo(() => {
    process = start_command("tables household")
    process.close_output()
    expect process.wait_for_exit(1m) == 141
  })
}

test "a kind that's declared in two spellings is refused" with scenarios {
  with_demo(() => {
    expect run_edited("tables", `"belongings": ["home",`, `"belongings": ["home", "Home",`)
      == refusal(`kinds, belongings: "Home" is listed twice`)
  })
}

test "a Turkish name can't be listed again in capitals" with scenarios {
  with_demo(() => {
    expect run_edited("household", `"others": [`, `"others": ["Yılmaz", "YILMAZ", `)
      == refusal(`members and others: "YILMAZ" is listed twice`)
  })
}
