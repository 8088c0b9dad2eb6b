test "loads leave the animal in the order that they were pried" {
  var ledger = Ledger(6)
  ledger.pry([4, 1])
  ledger.pry([0])
  expect ledger.tally() == Tally { in_picture: 3, on_animal: 3, on_floor: 0 }

  ledger.shed()
  expect ledger.picture == [2, 3, 5]
  expect ledger.floor == [1, 4]
  expect ledger.tally() == Tally { in_picture: 3, on_animal: 1, on_floor: 2 }
}

test "a tile can't be pried twice, and nor can one that never existed" {
  var ledger = Ledger(3)
  ledger.pry([1, 1])
  ledger.pry([1, -1, 3])
  expect ledger.tally() == Tally { in_picture: 2, on_animal: 1, on_floor: 0 }
}

test "a ledger is only read back if each tile is in one place" {
  var ledger = Ledger(4)
  ledger.pry([3])
  ledger.pry([1])
  ledger.shed()
  expect json.encode(ledger) == `{"picture":[0,2],"loads":[[1]],"floor":[3]}`
  expect json.try_decode<Ledger>(json.encode(ledger)) == ledger
  for floor in ["[2]", "[1]", "[3,3]", "[4]", "[-1]", "[3,5]"] {
    expect json.try_decode<Ledger>(json.encode(ledger).replace("[3]", floor)) is none
  }
}
