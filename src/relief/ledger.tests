test "belongings share one cap, and what's given back can be used again" {
  var ledger = Ledger.new([100])
  ledger.add_item(70, [70])
  ledger.add_item(70, [70])
  ledger.draw(0, 0, 70)
  ledger.draw(1, 0, 70)
  expect ledger.unprotected(1) == 40 and ledger.unspent(0) == 0

  ledger.give_back(0, 0, 50)
  ledger.draw(1, 0, 70)
  expect ledger.unprotected(1) == 0 and ledger.unspent(0) == 10
}

test "a draw stops at the belonging's limit, and at the client's stake" {
  var ledger = Ledger.new([100, 100])
  ledger.add_item(70, [30, 70])
  ledger.draw(0, 0, 100)
  ledger.draw(0, 1, 100)
  expect ledger.rows[0].draws == [30, 40]
}
