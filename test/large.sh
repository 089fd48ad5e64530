#!/bin/sh
# Screens a household far larger than any real one with the built program, $PROGRAM, and checks the
# three rules in SPEC.md, and those on costs in NOTES.md, on the JSON that it prints.
set -eu
tables=$(dirname "$0")/../demo/procedures.json

python3 - "${1:-2000}" > household.json <<'PYTHON'
import json, random, sys

size = int(sys.argv[1])
rng = random.Random(1)
amount = lambda most: rng.randrange(most * 100) / 100
day = lambda: f"2026-{rng.randint(1, 12):02}-{rng.randint(1, 28):02}"
kinds = ["household goods", "work tools", "savings", "pension"]
json.dump({
    "date": "2027-01-09",
    "client": "Ana",
    "members": [{"name": "Ana", "resident_since": "2020-01-01"}, {"name": "Ben"}],
    "others": [f"Party {i}" for i in range(50)],
    "debts": [{
        "name": f"Debt {i}", "kind": rng.choice(["card", "loan", "tax", "fine"]),
        "balance": amount(100), "borrowers": rng.choice([["Ana"], ["Ben"], ["Ben", "Ana"]]),
        "owed_since": day(), "secured_on": rng.choice([None, None, f"Item {rng.randrange(size)}"]),
    } for i in range(size)],
    "belongings": [{
        "name": f"Item {i}", "kind": "vehicle" if i % 400 == 0 else rng.choice(kinds),
        "value": amount(50), "owners": rng.choice([{"Ana": 100}, {"Ana": 40, "Ben": 60}]),
        "must_keep": i % 3 == 0,
    } for i in range(size)],
    "income": [{"kind": "wages", "amount": amount(9), "per": "week"} for _ in range(size)],
    "spending": [{"kind": "food", "amount": amount(9), "per": "week"} for _ in range(size)],
    "transactions": [{
        "date": day(), "kind": "repayment", "by": ["Ana"], "party": f"Party {rng.randrange(50)}",
        "is_connected": False, "amount": amount(200),
    } for _ in range(size)],
}, sys.stdout)
PYTHON

"$PROGRAM" "$tables" household.json > report.txt
grep -qF '== Bankruptcy: ' report.txt
"$PROGRAM" "$tables" household.json --json > screening.json

python3 - "$tables" <<'PYTHON'
import decimal, json, sys

load = lambda path: json.load(open(path), parse_float=decimal.Decimal)
procedures, debts = load(sys.argv[1])["procedures"], load("household.json")["debts"]
options = load("screening.json")["options"]
assert len(options) == len(procedures)
for procedure, option in zip(procedures, options):
    assert option["covered"] + option["surviving"] == sum(debt["balance"] for debt in debts)
    assert len(option["debts"]) == len(debts)
    for debt, outcome in zip(debts, option["debts"]):
        liable = [(each["borrower"], each["owes"]) for each in outcome["still_liable"]]
        assert liable == [(name, debt["balance"]) for name in debt["borrowers"] if name != "Ana"]
    for column, exemption in enumerate(procedure.get("exemptions", [])):
        used = sum(belonging["exempt"][column] for belonging in option["belongings"])
        assert used <= exemption.get("cap", used)

    terms, cost = procedure["cost"], option["cost"]
    assert cost["total"] == cost["fee"] + cost["charge"] + sum(each["paid"] for each in cost["debts"])
    assert len(cost["debts"]) == len(debts)
    for outcome, payout in zip(option["debts"], cost["debts"]):
        assert payout["paid"] + payout["written_off"] == outcome["covered"]
        assert payout["paid"] >= 0 and payout["written_off"] >= 0
    assert cost["monthly"] <= max(option["budget"]["surplus"], 0)
    assert cost["months"] <= terms.get("max_months", terms.get("months", 0))
PYTHON
