test "each correction applies to what the earlier ones left" {
  reading = Reading.as_pasted(`'é\b'`).rewritten(:quotes, `é\b`).corrected([:slashes], 2, 3, "/")
  expect reading.path == "é/b"
  expect reading.cost == 2
  expect reading.corrections == [
    Frozen.of(Correction { reasons: [:quotes], at: 0, removed: `'é\b'`, inserted: `é\b` }),
    Frozen.of(Correction { reasons: [:slashes], at: 2, removed: `\`, inserted: "/" }),
  ]
}
