import random
import ./demo { report_after }
import ./generated { any_household, any_procedure, respelled }
import ./samples { day, debt, option_for, order, owing, repayment }
import ./values { Amount }

const large = Review { name: "Large", kinds: ["repayment"], within: :days(90), min_total: 600 }

fn flagged(transactions: [Transaction], review: Review = large) -> List<Text> {
  household = Household { ..owing([]), transactions: copy transactions }
  flags(household, Procedure { ..order(), reviews: [review] }).map(flag => {
    "{flag.party} {flag.total} until {flag.lapses_on else panic("these windows end")}"
  })
}

test "a repayment is flagged from the threshold up, through the last day of the window" {
  expect flagged([repayment("2026-10-11", "Bank", 600)]) == ["Bank 600.00 until 2027-01-10"]
  expect flagged([repayment("2026-10-10", "Bank", 600)]) == []
  expect flagged([repayment("2027-01-09", "Bank", 599.99)]) == []
}

test "payments to one party add up, however the name is capitalized" {
  first = repayment("2026-12-01", "Bank", 300)
  expect flagged([repayment("2027-01-01", "BANK ", 300), first]) == ["Bank 600.00 until 2027-03-02"]
  expect flagged([repayment("2027-01-01", "Shop", 300), first]) == []
}

test "parties whose names read differently aren't added up" {
  other: Name = each("Rosa Díaz", "RosaDiaz", "Rosa")
  expect flagged([repayment("2026-12-01", "Rosa Diaz", 300), repayment("2027-01-01", other, 300)])
    == []
}

test "payments to one party add up, whatever the spaces or invisible characters in the name" {
  pasted: Name = each("Rosa  Diaz", "Rosa\u{a0}Diaz", "Rosa Diaz\u{200b}")
  expect flagged([repayment("2026-12-01", "Rosa Diaz", 300), repayment("2027-01-01", pasted, 300)])
    == ["Rosa Diaz 600.00 until 2027-03-02"]
}

test "how each entry spells its party, or a member, changes no flag" (seed: u64) {
  var rng = random.new(seed)
  var household = any_household(edit rng)
  procedure = any_procedure(edit rng)
  for edit made in household.transactions {
    if made.party != "Ben" { made.party = "Crédit du Nord" }
  }

  var retyped = copy household
  for edit made in retyped.transactions { made.party = respelled(edit rng, made.party) }
  for edit member in retyped.members {
    if member.name != retyped.client { member.name = respelled(edit rng, member.name) }
  }

  expect flags(retyped, procedure).map(flag => (flag.review, flag.total, flag.lapses_on))
    == flags(household, procedure).map(flag => (flag.review, flag.total, flag.lapses_on))
}

test "a Turkish name is one party in capitals and in lower case" {
  printed = report_after((edit household, edit _tables) => {
    household.members[0].earlier_relief = []
    household.others.push("Yılmaz")
    household.transactions[0].party = "Yılmaz"
    household.transactions[1].party = "YILMAZ"
  })

  expect printed.contains("== Small debt order: opens on 2027-03-21 ==")
}

type Cents = Int where 1 <= it <= 60_000

test "splitting a payment doesn't hide it" (pieces: List<Cents>) {
  var left: Money = 600, payments = List<Transaction>()
  for piece in pieces {
    amount = min(left, Money.units(piece))
    payments.push(repayment("2026-12-01", "Bank", amount))
    left -= amount
  }

  payments.push(repayment("2026-12-01", "Bank", left))
  expect flagged(payments) == ["Bank 600.00 until 2027-03-02"]
}

test "a flag outlasts an old payment if the newer ones still reach the threshold" {
  payments = [
    repayment("2027-01-01", "Bank", 300),
    repayment("2026-11-01", "Bank", 900),
    repayment("2026-12-01", "Bank", 300),
  ]
  expect flagged(payments) == ["Bank 1500.00 until 2027-03-02"]
}

test "a party is connected if any entry says so, or if they live in the household" {
  family = Review { ..large, connected_only: true }
  to_rosa = repayment("2026-12-01", "Rosa", 600)
  long_ago = Transaction { ..repayment("2020-01-01", "Rosa", 1), is_connected: true }
  expect flagged([to_rosa], family) == []
  expect flagged([to_rosa, long_ago], family) == ["Rosa 600.00 until 2027-03-02"]
  expect flagged([repayment("2026-12-01", "ben", 600)], family) == ["ben 600.00 until 2027-03-02"]
}

test "a transfer counts for what it lost" {
  gifts = Review { name: "Gifts", kinds: ["transfer"], within: :years(2) }
  sale = Transaction { ..repayment("2026-06-01", "Rosa", 900), kind: "transfer", received: 200 }
  bargain = Transaction { ..sale, received: 5000 }
  expect flagged([sale, bargain], gifts) == ["Rosa 700.00 until 2028-06-02"]
  expect flagged([bargain], gifts) == []
}

test "other kinds, and other members' transactions, aren't flagged" {
  payment = repayment("2026-12-01", "Bank", 600)
  expect flagged([Transaction { ..payment, kind: "transfer" }]) == []
  expect flagged([Transaction { ..payment, by: ["Ben"] }]) == []
  expect flagged([Transaction { ..payment, by: ["Ben", "Ana"] }]).size == 1
}

const favoring = Procedure {
  ..order(),
  reviews: [
    Review {
      name: "Favoring a relative",
      kinds: ["repayment"],
      within: :months(6),
      min_total: 500,
      connected_only: true,
      blocks_entry: true,
    },
  ],
}

fn to_relative(date: Str, party: Name, amount: Amount) -> Transaction {
  Transaction { ..repayment(date, party, amount), is_connected: true }
}

// Returns the status under `favoring`, or else why the input was refused.
fn answer_to(transactions: [Transaction]) -> Text {
  household = Household {
    ..owing([debt("Card", "card", 20_000)]),
    others: ["Rosa", "Visa"],
    transactions: copy transactions,
  }

  option = option_for(household, favoring) catch e { return "{e}" }
  "{option.status}, flagging {option.flags.map(flag => "{flag.party} {flag.total}").join(", ")}"
}

test "a misspelled party is refused, since it would hide a barrier" {
  expect answer_to([to_relative("2026-09-20", "Rosa", 400), to_relative("2026-11-20", "Roza", 350)])
    == `transaction with "Roza" on 2026-11-20: "Roza" isn't listed in members or others`
}

test "a party has to be listed, however old the transaction is and whoever made it" {
  expect answer_to([Transaction { ..repayment("2019-05-01", "Luis", 20), by: ["Ben"] }])
    == `transaction with "Luis" on 2019-05-01: "Luis" isn't listed in members or others`
}

test "a listed party matches however it's typed, and being listed doesn't connect it" {
  expect answer_to([
    to_relative("2026-09-20", "rosa", 400),
    to_relative("2026-11-20", "ROSA ", 350),
    repayment("2026-12-02", "Visa", 900),
    repayment("2026-12-05", "ben", 100),
  ]) == "opens_on(2027-03-21), flagging rosa 750.00"
}
