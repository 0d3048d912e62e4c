test "a credit frees only what's left of its own entry" {
  var ledger = Ledger(), entry = Entry { account: :total(0), figure: Number(50) }
  ledger.post_all([
    Entry { account: :total(0), figure: Number(100) },
    entry,
    Entry { account: :total(1), figure: Number(70) },
  ])
  ledger.post(entry.reversed())
  expect entry.release(Number(30)) == Number(30)
  expect entry.release(Number(30)) == Number(20)
  ledger.post(entry)
  expect ledger.used(:total(0)) == Number(100) and ledger.used(:total(1)) == Number(70)
}
