import ./household { Debt }
import ./tables { Coverage, Kinds }

test "each procedure classifies the debts separately" {
  household = Household {
    debts: [
      Debt { name: "Visa", kind: "card", balance: 900.10 },
      Debt { name: "Parking", kind: "fine", balance: 60.05 },
    ],
  }

  tables = Tables {
    kinds: Kinds { debts: ["card", "fine"] },
    procedures: [
      Procedure { name: "Narrow", covers: [Coverage { kinds: ["card"] }] },
      Procedure { name: "Wide", covers: [Coverage { kinds: ["card", "fine"] }] },
    ],
  }

  screening = screen(household, tables)
  expect screening.total_owed == 960.15
  expect screening.options.map(option => "{option.covered} {option.surviving}")
    == ["900.10 60.05", "960.15 0.00"]
  expect screening.options[0].debts[1].survives_because == [:kind_not_covered]
}
