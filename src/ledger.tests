test "a credit frees only what's left of its own entry" {
  var ledger = Ledger()
  ledger.post_all([
    Entry { account: :total(0), amount: Number(100) },
    Entry { account: :total(0), amount: Number(50) },
    Entry { account: :total(1), amount: Number(70) },
  ])
  expect ledger.release(1, Number(30)) == Number(30)
  expect ledger.release(1, Number(30)) == Number(20)
  expect ledger.used(:total(0)) == Number(100) and ledger.used(:total(1)) == Number(70)
}
