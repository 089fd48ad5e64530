// Makes valid households and tables from a seed. The amounts are small and the dates are close
// together, so that limits and windows are often only just met or missed.
import random { Rng }
import time { Date }
import unicode
import ./household {
  Belonging, Debt, EarlierRelief, Flow, Frequency, Household, Member, Transaction,
}
import ./periods { Period }
import ./samples { order, owing }
import ./tables {
  Allowance, Cost, Coverage, Entry, Exemption, Fate, Limit, Procedure, Review, Scale, Wait,
}
import ./values { Amount, Name }

// No period is longer than 32 days, unless it's forever. So nothing changes after this day.
pub fn horizon(household: Household) -> Date {
  household.date.plus_days(32) else panic("it's within the calendar")
}

pub fn any_household(edit rng: Rng) -> Household {
  var made = owing([])
  for at in 0..rng.below(5) { made.belongings.push(any_belonging(edit rng, "Item {at}")) }
  for at in 0..=rng.below(6) {
    made.debts.push(any_debt(edit rng, "Debt {at}", made.belongings))
  }

  for _ in 0..rng.below(5) { made.transactions.push(any_transaction(edit rng)) }

  made.income = [any_flow(edit rng, ["wages"]), any_flow(edit rng, ["wages", "benefit"])]
  for _ in 0..rng.below(3) { made.spending.push(any_flow(edit rng, ["rent", "food"])) }
  made.members = [any_member(edit rng, "Ana"), any_member(edit rng, "Ben")]
  rng.shuffle(edit made.members)
  made
}

pub fn any_procedure(edit rng: Rng) -> Procedure {
  var exemptions = List<Exemption>()
  for at in 0..rng.below(4) { exemptions.push(any_exemption(edit rng, "Exemption {at}")) }
  Procedure {
    ..order(),
    covers: [
      Coverage { kinds: ["card"] },
      Coverage { kinds: ["tax"], older_than: period(edit rng) },
    ],
    covers_shortfalls: flip(edit rng),
    pauses_joint_collection: flip(edit rng),
    exemptions,
    ignored_income: if flip(edit rng) { ["benefit"] } else { [] },
    allowances: [Allowance { name: "Food", kinds: ["food"], allows: any_limit(edit rng) }],
    reviews: [any_review(edit rng, "Review"), any_review(edit rng, "Other review")],
    entry: Entry {
      min_debt: maybe_amount(edit rng),
      max_debt: maybe_amount(edit rng).map(limit => limit * 3),
      debt_counted: if rng.below(4) == 0 { :all } else { :covered },
      max_unprotected: if is_rare(edit rng) { amount(edit rng) } else { none },
      barred_belongings: if is_rare(edit rng) { ["tools"] } else { [] },
      max_income: if is_rare(edit rng) { any_scale(edit rng) } else { none },
      min_surplus: if is_rare(edit rng) { amount(edit rng) } else { none },
      max_surplus: if is_rare(edit rng) { amount(edit rng) } else { none },
      residence: if flip(edit rng) { period(edit rng) } else { none },
      waits: [
        Wait { after: ["order"], lasts: period(edit rng) },
        Wait { after: ["bankruptcy"], lasts: period(edit rng) },
      ],
    },
    unprotected_belongings: Fate.all[rng.below(3)],
    cost: if flip(edit rng) { any_cost(edit rng) } else { none },
  }
}

// Few of the procedures above are open, so this one has no condition for entry but a wait and
// `max_debt`. It always has a cost.
pub fn any_plan(edit rng: Rng) -> Procedure {
  procedure = any_procedure(edit rng)
  entry = Entry {
    max_debt: procedure.entry.max_debt,
    waits: if flip(edit rng) { procedure.entry.waits } else { [] },
  }

  Procedure { ..procedure, reviews: [], entry, cost: any_cost(edit rng) }
}

// Takes the two sorts of procedure in turn.
pub fn any_procedure_or_plan(edit rng: Rng, turn: Int) -> Procedure {
  if turn % 2 == 0 { any_procedure(edit rng) } else { any_plan(edit rng) }
}

fn any_cost(edit rng: Rng) -> Cost {
  months = rng.below(3)
  Cost {
    fee: amount(edit rng),
    months,
    max_months: if flip(edit rng) { months + rng.below(3) } else { none },
    charge_percent: match rng.below(4) {
      0 => 0
      1 => 50
      else => tables.ChargePercent.units(rng.below(50_00))
    },
    priority: match rng.below(4) {
      0 => []
      1 => ["card", "fine"]
      else => ["tax"]
    },
    spread_fee: flip(edit rng),
  }
}

// Returns the name as it might be typed or pasted again. A reader would take it for the same one.
pub fn respelled(edit rng: Rng, name: Name) -> Name {
  spaces = [" ", "  ", "\u{a0}", "\u{202f} ", "\u{3000}"]
  invisible = ["\u{200b}", "\u{feff}", "\u{ad}", "\u{2060}"]
  var text = ""
  for character in " {name} ".chars {
    if is_rare(edit rng) { text += invisible[rng.below(invisible.size)] }
    text += match character {
      ' ' => spaces[rng.below(spaces.size)]
      'i' => pick(edit rng, ["i", "I", "ı", "İ"])
      else => "{character}"
    }
  }

  if flip(edit rng) { text = unicode.trim(text) }
  if flip(edit rng) { text = unicode.upper(text) }
  if flip(edit rng) { unicode.nfd(text) } else { text }
}

fn any_member(edit rng: Rng, name: Name) -> Member {
  Member {
    name,
    is_child: is_rare(edit rng),
    resident_since: if is_rare(edit rng) { none } else { recent_day(edit rng) },
    earlier_relief: List.filled_by(rng.below(3), _ => EarlierRelief {
      kind: pick(edit rng, ["order", "bankruptcy"]),
      date: recent_day(edit rng),
    }),
  }
}

fn any_flow(edit rng: Rng, kinds: [Str]) -> Flow {
  per: Frequency = if is_rare(edit rng) { Frequency.all[rng.below(5)] } else { :month }
  Flow { kind: pick(edit rng, kinds), amount: amount(edit rng), per }
}

fn any_transaction(edit rng: Rng) -> Transaction {
  Transaction {
    date: recent_day(edit rng),
    kind: if is_rare(edit rng) { "transfer" } else { "repayment" },
    by: people(edit rng),
    party: pick(edit rng, ["Bank", " BANK", "Ben"]),
    is_connected: is_rare(edit rng),
    amount: amount(edit rng),
    received: if is_rare(edit rng) { amount(edit rng) } else { 0 },
  }
}

fn any_review(edit rng: Rng, name: Name) -> Review {
  Review {
    name,
    kinds: if flip(edit rng) { ["repayment"] } else { ["repayment", "transfer"] },
    within: period(edit rng),
    min_total: amount(edit rng) * 2,
    connected_only: flip(edit rng),
    blocks_entry: flip(edit rng),
  }
}

fn any_limit(edit rng: Rng) -> Limit {
  match rng.below(3) {
    0 => :actual
    1 => :up_to(any_scale(edit rng))
    else => :standard(any_scale(edit rng))
  }
}

fn any_scale(edit rng: Rng) -> Scale {
  Scale { base: amount(edit rng), per_adult: Amount(rng.below(3)), per_child: Amount(rng.below(3)) }
}

fn any_belonging(edit rng: Rng, name: Name) -> Belonging {
  Belonging {
    name,
    kind: pick(edit rng, ["vehicle", "tools"]),
    value: amount(edit rng),
    owners: match rng.below(4) {
      0 => Map.of_pairs([("Ben", 100)])
      1 => Map.of_pairs([("Ana", 33.33), ("Rosa", 66.67)])
      else => Map.of_pairs([("Ana", 100)])
    },
    must_keep: flip(edit rng),
  }
}

fn any_debt(edit rng: Rng, name: Name, belongings: [Belonging]) -> Debt {
  Debt {
    name,
    kind: pick(edit rng, ["card", "tax", "tax", "fine"]),
    balance: amount(edit rng),
    borrowers: people(edit rng),
    owed_since: if rng.below(8) == 0 { none } else { recent_day(edit rng) },
    secured_on: belongings.get(rng.below(8))?.name,
  }
}

fn any_exemption(edit rng: Rng, name: Name) -> Exemption {
  Exemption {
    name,
    kinds: if flip(edit rng) { ["vehicle"] } else { ["vehicle", "tools"] },
    cap: maybe_amount(edit rng),
    item_cap: maybe_amount(edit rng),
    max_item_value: maybe_amount(edit rng),
    one_item: flip(edit rng),
  }
}

fn people(edit rng: Rng) -> List<Name> {
  match rng.below(5) {
    0 => ["Ben"]
    1 => ["Rosa", "Ana", "Ben"]
    else => ["Ana"]
  }
}

fn period(edit rng: Rng) -> Period {
  match rng.below(12) {
    0 => :forever
    1 => :months(1)
    else => :days(rng.below(20))
  }
}

fn recent_day(edit rng: Rng) -> Date {
  owing([]).date.plus_days(-rng.below(20)) else panic("it's within the calendar")
}

fn pick(edit rng: Rng, names: [Str]) -> Name { names[rng.below(names.size)] }
fn flip(edit rng: Rng) -> Bool { rng.below(2) == 0 }
fn is_rare(edit rng: Rng) -> Bool { rng.below(8) == 0 }
fn amount(edit rng: Rng) -> Amount { Amount(rng.below(10)) }

fn maybe_amount(edit rng: Rng) -> Amount? {
  if flip(edit rng) { amount(edit rng) } else { none }
}
