import ./samples { debt, order, owing, tables_of }
import ./tables { Coverage }

test "each procedure classifies the debts separately" {
  household = owing([debt("Visa", "card", 900.10), debt("Parking", "fine", 60.05)])
  wide = Procedure { ..order(), name: "Wide", covers: [Coverage { kinds: ["card", "fine"] }] }

  screening = screen(household, tables_of([order(), wide]))
  expect screening.total_owed == 960.15
  expect screening.options.map(option => "{option.covered} {option.surviving}")
    == ["900.10 60.05", "960.15 0.00"]
  expect screening.options[0].debts[1].survives_because == [:kind_not_covered]
}
