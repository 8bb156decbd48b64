// Books as earlier versions of the program wrote them, numbered as their formats are in saved/.
// Clerks may still have such files, so leave the contents as they are.

// Format 1 keeps no disputes.
pub const books_before_disputes =
  `{"employees":{"ann":{"contributions":[[{"start":"2026-12-01","end":"2026-12-14"},`
    + `{"earnings":{"pay":4000.00,"rate":12.0000},"unsent":48000,"payments":[{"batch":1,`
    + `"cents":48000,"choice":{"date":"2026-07-01","fund":"CLOSED01","account":"1001"},`
    + `"state":{"returned":{"reason":"account_closed","note":"","returned_cents":48000}}}]}]],`
    + `"choices":[{"date":"2026-07-01","fund":"CLOSED01","account":"1001"}],`
    + `"closed_funds":["CLOSED01"],"bounced_choices":[[{"date":"2026-07-01","fund":"CLOSED01",`
    + `"account":"1001"},{"reason":"account_closed","note":"","returned_cents":48000}]]}},`
    + `"deadlines":[[{"start":"2026-12-01","end":"2026-12-14"},"2026-12-23"]],`
    + `"batches":[{"date":"2027-01-07","status":"accepted"}]}`

// Format 2 has disputes, but no mergers. Ann's two lines to fund A have come back, the first for
// this reason and the second as merged, which alone was kept by choice.
pub fn books_before_mergers(first_reason: Str) -> Text {
  books = `{"employees":{"ann":{"contributions":[[FIRST,{EARNED,"payments":[{SENT,"state":`
    + `{"returned":{"reason":"REASON","note":"","returned_cents":24000}}}]}],`
    + `[SECOND,{EARNED,"payments":[{SENT,"state":{"returned":MERGED}}]}]],"choices":[CHOICE],`
    + `"closed_funds":[],"bounced_choices":[[CHOICE,MERGED]]}},`
    + `"deadlines":[[FIRST,"2026-12-23"],[SECOND,"2027-01-06"]],`
    + `"batches":[{"date":"2027-01-07","status":"accepted","disputed":[]}]}`
  books
    .replace("FIRST", `{"start":"2026-12-01","end":"2026-12-14"}`)
    .replace("SECOND", `{"start":"2026-12-15","end":"2026-12-28"}`)
    .replace("EARNED", `"earnings":{"pay":2000.00,"rate":12.0000},"unsent":24000`)
    .replace("SENT", `"batch":1,"cents":24000,"choice":CHOICE`)
    .replace("CHOICE", `{"date":"2026-01-01","fund":"A","account":"1"}`)
    .replace("MERGED", `{"reason":"fund_merged","note":"now B","returned_cents":24000}`)
    .replace("REASON", first_reason)
}

// Format 3 has mergers, but no retries. Of batch 1's lines to fund A, Ann's is back as refused,
// Bob's is refused and isn't back, Cat's is back as merged, and Eve's was delivered. Dan's is back
// from fund B.
pub fn books_before_retries() -> Text {
  employees = [
    ("ann", 2000, "A", "returned", "other"),
    ("bob", 1000, "A", "bounced", "other"),
    ("cat", 500, "A", "returned", "fund_merged"),
    ("dan", 300, "B", "returned", "other"),
    ("eve", 100, "A", "delivered", ""),
  ]

  var entries = List<Text>()
  for at, (id, pay, fund, state, reason) in employees {
    is_delivered = state == "delivered"
    entry = `"ID":{"stet_version":2,"contributions":[[PERIOD,{"earnings":{"pay":PAY.00,`
      + `"rate":12.0000},"unsent":BACK,"payments":[{"batch":1,"cents":CENTS,"choice":CHOICE,`
      + `"state":STATE}]}]],"choices":[CHOICE],"closed_funds":[],"bounced_choices":[BARRED]}`
    entries.push(
      entry
        .replace("STATE", if is_delivered { `"delivered"` } else { "\{\"{state}\":BOUNCE}" })
        .replace(
          "BARRED",
          if is_delivered { "" } else { `[{"choice":CHOICE,"fund":"FUND"},BOUNCE]` },
        )
        .replace("BOUNCE", `{"reason":"REASON","note":"","returned_cents":BACK}`)
        .replace("CHOICE", `{"date":"2026-01-01","fund":"FUND","account":"ACCOUNT"}`)
        .replace("BACK", if state == "returned" { "CENTS" } else { "0" })
        .replace("CENTS", "{pay * 12}")
        .replace("ACCOUNT", "{at + 1}")
        .replace("REASON", reason)
        .replace("FUND", fund)
        .replace("PAY", "{pay}")
        .replace("ID", id)
    )
  }

  books = `{"employees":{EMPLOYEES},"deadlines":[[PERIOD,"2026-12-23"]],`
    + `"batches":[{"date":"2026-12-15","status":"accepted","disputed":[]}],"mergers":{}}`
  books
    .replace("EMPLOYEES", entries.join(","))
    .replace("PERIOD", `{"start":"2026-12-01","end":"2026-12-14"}`)
}

// Format 4 marks the bounces that a retry has lifted. These were written before the program showed
// disputes or checked dates. Ann's line came back from batch 1 and was delivered in batch 2, and
// the service then went back on the first. A has closed 007's account, and Dan's period ends in
// 2062.
pub fn books_with_retries() -> Text {
  employees = [
    `"ann":{"stet_version":2,"contributions":[[FIRST,{"earnings":{"pay":2000.0,"rate":12.0},`
      + `"unsent":0,"payments":[{"batch":1,"cents":24000,"choice":{TO_A:"1"},"state":{"returned":`
      + `{"reason":"other","note":"","returned_cents":24000}},"is_lifted":true},`
      + `{"batch":2,"cents":24000,"choice":{TO_A:"1"},"state":"delivered"}]}]],`
      + `"choices":[{TO_A:"1"}],"closed_funds":[],"bounced_choices":[]}`,
    `"bob":{"stet_version":2,"contributions":[[FIRST,{"earnings":{"pay":1000.0,"rate":12.0},`
      + `"unsent":0,"payments":[{"batch":1,"cents":12000,"choice":{TO_A:"2"},`
      + `"state":"delivered"}]}]],"choices":[{TO_A:"2"}],"closed_funds":[],"bounced_choices":[]}`,
    `"007":{"stet_version":2,"contributions":[[SECOND,{"earnings":{"pay":500.0,"rate":12.0},`
      + `"unsent":6000,"payments":[{"batch":1,"cents":6000,"choice":{TO_A:"3"},"state":{"returned":`
      + `{"reason":"account_closed","note":"","returned_cents":6000}},"is_lifted":true}]}]],`
      + `"choices":[{TO_A:"3"}],"closed_funds":["A"],"bounced_choices":[]}`,
    `"dan":{"stet_version":2,"contributions":[[LONG,{"earnings":{"pay":100.0,"rate":12.0},`
      + `"unsent":1200,"payments":[]}]],"choices":[],"closed_funds":[],"bounced_choices":[]}`,
  ]

  books = `{"employees":{EMPLOYEES},`
    + `"deadlines":[[FIRST,"2026-12-23"],[SECOND,"2027-01-06"],[LONG,"2026-12-24"]],`
    + `"batches":[{"date":"2026-12-31","status":"accepted","disputed":[["ann",FIRST]]},`
    + `{"date":"2027-01-04","status":"accepted","disputed":[]}],"mergers":{}}`
  books
    .replace("EMPLOYEES", employees.join(","))
    .replace("FIRST", `{"start":"2026-12-01","end":"2026-12-14"}`)
    .replace("SECOND", `{"start":"2026-12-15","end":"2026-12-28"}`)
    .replace("LONG", `{"start":"2026-12-01","end":"2062-12-14"}`)
    .replace("TO_A", `"date":"2026-01-01","fund":"A","account"`)
}
