// Makes replies about `with_pending_lines`'s batch that close Ann's account, and have flaws
// elsewhere or in her own line.
import json
import ../main { Worker }

const line_to_a = `"period_start":"2026-12-01","period_end":"2026-12-14","fund":"A"`

const ann_closed = `{"employee":"ann",`
  + line_to_a
  + `,"account":"1","cents":24000,`
  + `"status":"bounced","reason":"account_closed","returned_cents":24000}`

const bob_pending =
  `{"employee":"bob",` + line_to_a + `,"account":"2","cents":12000,"status":"pending"}`

// It agrees with the books, and says that Ann's account is closed.
pub const closing_reply =
  `{"batch":1,"status":"accepted","lines":[` + ann_closed + "," + bob_pending + "]}"

pub const differing_reply = closing_reply.replace(`"account":"2"`, `"account":"02"`)

// The first eight say which line this is, and that its account is closed.
pub type Member =
  | employee
  | period_start
  | period_end
  | fund
  | account
  | cents
  | status
  | reason
  | note
  | returned_cents

// No line of the reply has one of these values to begin with.
pub table Junk | json: Str {
  nothing      | "null"
  lower_case   | `"a"`
  digits       | `"02"`
  date         | `"2026-12-02"`
  number       | "24001"
  negative     | "-1"
  fraction     | "0.5"
  list         | "[[]]"
}

pub type Flaw =
  | changes(Worker, Member, Junk?)  // With none, the member is left out.
  | repeats_anns_line_as_pending
  | lacks_bobs_line
  | has_stray_line(Junk)
  | has_number(Junk)
  | has_status(Junk)
  | says_withdrawn

pub fn with_flaws(reply: Str, flaws: [Flaw]) -> Text {
  parsed = json.parse(reply)
  var number = "1", status = `"accepted"`, strays = List<Text>()
  var lines = Map.of(Worker.all, worker => (worker, Map<Text, Text>()))
  for worker, edit line in lines {
    for member in parsed.at("lines").item(Int(worker)).entries() {
      line[member.name] = member.value.json()
    }
  }

  for flaw in flaws {
    match flaw {
      :changes(worker, member, junk) => if edit lines.get(worker) is some(line) {
        match junk {
          some(value) => line[member.name] = value.json
          none => _ = line.swap_remove(member.name)
        }
      }
      :repeats_anns_line_as_pending => strays.push(ann_closed.replace("bounced", "pending"))
      :lacks_bobs_line => _ = lines.swap_remove(:bob)
      :has_stray_line(junk) => strays.push(junk.json)
      :has_number(junk) => number = junk.json
      :has_status(junk) => status = junk.json
      :says_withdrawn => status = `"withdrawn"`
    }
  }

  objects = lines.map((_, line) => "\{{line.map((name, value) => "\"{name}\":{value}").join(",")}}")
  "\{\"batch\":{number},\"status\":{status},\"lines\":[{(strays + objects).join(",")}]}"
}
