import random
import ./generated { any_household, respelled }
import ./household { Belonging, Debt, EarlierRelief, Member }
import ./samples { belonging, day, debt, order, owing, repayment, secured_loan, tables_of }
import ./tables { Allowance, Cost, Coverage, Entry, Exemption, Review, Scale }

fn complaint(household: Household, procedures: [Procedure] = []) -> Text {
  check(household, tables_of(procedures)) catch e { return "{e}" }
  "accepted"
}

test "a misspelled kind is refused" {
  expect complaint(owing([debt("Visa", "crad", 1)]))
    == `debt "Visa": "crad" isn't one of the kinds that the tables list for it`
  expect complaint(owing([]), [Procedure { ..order(), covers: [Coverage { kinds: ["crad"] }] }])
    == `procedure "Order", covers: "crad" isn't one of the kinds that the tables list for it`
}

test "an entry that's made twice is refused" {
  visa = debt("Visa", "card", 1)
  expect complaint(owing([visa, visa])) == `debts: "Visa" is listed twice`
  expect complaint(owing([]), [order(), order()]) == `procedures: "Order" is listed twice`
}

test "amounts that could overflow are refused" {
  largest = debt("Visa", "card", 1_000_000_000_000_000)
  expect complaint(owing([largest])) == "accepted"
  expect complaint(owing([largest, debt("Bank", "loan", 0.01)]))
    == "debts: the amounts add up to more than 1000000000000000.00"
}

test "borrowers have to be known, and to include a member" {
  visa = debt("Visa", "card", 1)
  expect complaint(owing([Debt { ..visa, borrowers: ["Anna"] }]))
    == `debt "Visa": "Anna" isn't listed in members or others`
  expect complaint(owing([Debt { ..visa, borrowers: ["Ana", "Ana"] }]))
    == `debt "Visa": "Ana" is listed twice`
  expect complaint(owing([Debt { ..visa, borrowers: each(["Rosa"], []) }]))
    == `debt "Visa": no member of the household is named`
}

test "the client has to be a member, and no two people share a name" {
  expect complaint(Household { ..owing([]), client: "Rosa" })
    == `client: "Rosa" isn't a member of the household`
  expect complaint(Household { ..owing([]), others: ["Ben"] })
    == `members and others: "Ben" is listed twice`
}

test "a debt can't date from after the screening" {
  visa = debt("Visa", "card", 1)
  expect complaint(owing([Debt { ..visa, owed_since: day("2027-01-09") }])) == "accepted"
  expect complaint(owing([Debt { ..visa, owed_since: day("2027-01-10") }]))
    == `debt "Visa": 2027-01-10 is after the date of the screening`
}

test "security has to be a belonging, whose owners own all of it" {
  expect complaint(owing([secured_loan("Bank", 1, "Car")]))
    == `debt "Bank": "Car" isn't listed in belongings`
  car = Belonging { ..belonging("Car", "vehicle", 1), owners: Map.of_pairs([("Ana", 50)]) }
  expect complaint(Household { ..owing([]), belongings: [car] })
    == `belonging "Car": the owners' percentages don't add up to 100`
}

test "an exemption that's listed twice is refused, since it would double the cap" {
  cars = Exemption { name: "Car", kinds: ["vehicle"], cap: 100 }
  expect complaint(owing([]), [Procedure { ..order(), exemptions: [cars, cars] }])
    == `procedure "Order", exemptions: "Car" is listed twice`
}

test "a stray space doesn't let an exemption be listed twice" {
  cars = Exemption { name: "Car", kinds: ["vehicle"], cap: 100 }
  twice = Procedure { ..order(), exemptions: [cars, Exemption { ..cars, name: "Car " }] }
  expect complaint(owing([]), [twice]) == `procedure "Order", exemptions: "Car " is listed twice`
}

test "no list takes the same name twice, however it's spelled the second time" (seed: u64) {
  var rng = random.new(seed)
  var household = owing([]), procedures: List<Procedure> = [order()]
  first: Name = "Crédit du Nord"
  second = respelled(edit rng, first)
  list = each(0..8)
  for name in [first, second] {
    match list {
      0 => household.members.push(Member { name })
      1 => household.others.push(name)
      2 => household.debts.push(debt(name, "card", 1))
      3 => household.belongings.push(belonging(name, "home", 1))
      4 => procedures.push(Procedure { ..order(), name })
      5 => procedures[0].exemptions.push(Exemption { name, kinds: [] })
      6 => procedures[0].allowances.push(Allowance { name, kinds: [], allows: :actual })
      else => procedures[0].reviews.push(Review { name, kinds: [], within: :forever })
    }
  }

  expect complaint(household, procedures).ends_with(": \"{second}\" is listed twice")
}

fn declare(edit kinds: Kinds, list: Int, name: Name) {
  match list {
    0 => kinds.debts.push(name)
    1 => kinds.belongings.push(name)
    2 => kinds.income.push(name)
    3 => kinds.spending.push(name)
    4 => kinds.transactions.push(name)
    else => kinds.earlier_relief.push(name)
  }
}

test "two lists of kinds may share a name, and no list has it twice" (seed: u64) {
  var rng = random.new(seed), tables = tables_of([])
  first: Name = "Crédit du Nord"
  second = respelled(edit rng, first)
  (list, other_list) = (each(0..6), each(0..6))
  declare(edit tables.kinds, list, first)
  declare(edit tables.kinds, other_list, second)
  if list == other_list {
    expect check(owing([]), tables) fails e and e.problem == :repeated(second)
  } else {
    check(owing([]), tables)
  }
}

test "a second spelling of a kind can't escape the bar on the first" {
  household = Household { ..owing([]), belongings: [belonging("Flat", "Home", 100)] }
  var tables = tables_of([Procedure { ..order(), entry: Entry { barred_belongings: ["home"] } }])
  tables.kinds.belongings.push("Home")
  expect check(household, tables) fails InputError { problem: :repeated("Home"), .. }
}

test "spending can't be deducted twice, or have an allowance that would overflow" {
  food = Allowance { name: "Food", kinds: ["food"], allows: :actual }
  twice = Procedure { ..order(), allowances: [food, Allowance { ..food, name: "Living" }] }
  expect complaint(owing([]), [twice]) == `procedure "Order", allowances: "food" is listed twice`

  huge = Allowance { ..food, allows: :standard(Scale { per_adult: 90_000_000_000_000_000 }) }
  expect complaint(owing([]), [Procedure { ..order(), allowances: [huge] }])
    == `procedure "Order", allowances: the amounts add up to more than 1000000000000000.00`
}

test "income and spending have kinds of their own" {
  rent = Flow { kind: "rent", amount: 1, per: :month }
  expect complaint(Household { ..owing([]), spending: [rent] }) == "accepted"
  expect complaint(Household { ..owing([]), income: [rent] })
    == `income: "rent" isn't one of the kinds that the tables list for it`
}

test "a transaction can't date from after the screening" {
  expect complaint(Household { ..owing([]), transactions: [repayment("2072-01-01", "Bank", 1)] })
    == `transaction with "Bank" on 2072-01-01: 2072-01-01 is after the date of the screening`
}

// Returns the name with one of its characters dropped, doubled or replaced.
fn mistyped(edit rng: random.Rng, name: Name) -> Name {
  var characters = name.char_list().map(character => "{character}")
  at = rng.below(characters.size)
  characters[at] = if characters[at] == " " { "" } else { characters[at].repeat(rng.below(2) * 2) }
  if rng.below(3) == 0 { characters[at] = "z" }
  characters.join("")
}

test "any party is accepted if it reads as a listed name, and refused after a typo" (seed: u64) {
  var rng = random.new(seed)
  var household = any_household(edit rng)
  household.others.push("Crédit du Nord")
  listed = household.members.map(member => member.name) + household.others
  for at, made in household.transactions {
    name = listed[rng.below(listed.size)]
    var retyped = copy household
    retyped.transactions[at].party = respelled(edit rng, name)
    expect complaint(retyped) == "accepted"

    typo = mistyped(edit rng, name)
    retyped.transactions[at].party = typo
    expect complaint(retyped)
      == "transaction with \"{typo}\" on {made.date}: \"{typo}\" isn't listed in members or others"
  }
}

test "misspelled earlier relief is refused, since it would skip a wait" {
  relief = EarlierRelief { kind: "bankrupcy", date: day("2026-01-01") }
  members: List<Member> = [Member { name: "Ana", earlier_relief: [relief] }]
  expect complaint(Household { ..owing([]), members })
    == `member "Ana": "bankrupcy" isn't one of the kinds that the tables list for it`
}

fn cost_complaint(cost: Cost) -> Text { complaint(owing([]), [Procedure { ..order(), cost }]) }

test "a plan can't stretch to less than its usual length" {
  expect cost_complaint(Cost { months: 36, max_months: each(none, 36, 600) }) == "accepted"
  expect cost_complaint(Cost { months: 36, max_months: each(0, 35) })
    == `procedure "Order", cost: max_months is below months`
}

test "a misspelled priority is refused, since it would lower the minimum" {
  expect cost_complaint(Cost { priority: ["tax", "fine"] }) == "accepted"
  expect cost_complaint(Cost { priority: ["taxes"] })
    == `procedure "Order", cost, priority: "taxes" isn't one of the kinds that the tables list for it`
  expect cost_complaint(Cost { priority: ["tax", "tax"] })
    == `procedure "Order", cost, priority: "tax" is listed twice`
}

test "a fee that could overflow the total cost is refused" {
  expect cost_complaint(Cost { fee: 1_000_000_000_000_000 }) == "accepted"
  expect cost_complaint(Cost { fee: 1_000_000_000_000_000.01 })
    == `procedure "Order", cost, fee: the amounts add up to more than 1000000000000000.00`
}
