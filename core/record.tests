// This is 10:00 in Lagos.
const morning = Moment.from_seconds(1_799_226_000)

test "a confirmation is read with its fee, and unknown fields are skipped" {
  line = `{"id":"c1","reference":"R1","terminal":"T1","amount":98500,"fee":1500,"bank":"058",`
    + `"time":"2027-01-06T10:00:00+01:00"}`
  expect parse_line(:processor, line) == :record(Record {
    id: "c1",
    reference: "R1",
    terminal: "T1",
    amount: 98_500,
    fee: 1_500,
    time: morning,
  })
}

test "a payment has no fee" {
  line = `{"id":"p1","amount":500,"fee":7,"time":"2027-01-06T09:00:00Z"}`
  expect parse_line(:ledger, line) == :record(Record { id: "p1", amount: 500, time: morning })
}

test "a blank or null label is a missing one" {
  label = each(`""`, `"  "`, "null")
  line = `{"id":"p1","amount":500,"time":"2027-01-06T09:00:00Z",`
    + "\"reference\":{label},\"terminal\":{label}}"
  expect parse_line(:ledger, line) == :record(Record { id: "p1", amount: 500, time: morning })
}

test "a reversal has an id, a time and what it reverses, and no other field is read" {
  rest = each("", `,"amount":-5000,"fee":"x","reference":7`, `,"amount":5,"terminal":"T1"`)
  line = `{"id":"r1","reverses":"c1","time":"2027-01-06T09:00:00Z"` + rest + "}"
  expect parse_line(:processor, line)
    == :record(Record { id: "r1", reverses: "c1", amount: 0, time: morning })
}

test "`reverses` is skipped if it's blank, or in the ledger" {
  (feed, label): (Feed, Str) =
    each((:processor, `" "`), (:processor, "null"), (:ledger, `"c1"`), (:ledger, "7"))
  line = `{"id":"a","amount":500,"time":"2027-01-06T09:00:00Z","reverses":` + label + "}"
  expect parse_line(feed, line) == :record(Record { id: "a", amount: 500, time: morning })
}

test "a heartbeat has a time and no id" {
  expect parse_line(:ledger, `{"heartbeat":"2027-01-06T09:00:00Z"}`) == :heartbeat(morning)
  expect parse_line(:ledger, `{"heartbeat":"2027-01-06T09:00:00Z","id":"p1"}`) fails json.Error {
    path: "amount",
    ..,
  }
}

test "a bad field is refused by name" {
  (field, line) = each(
    ("id", `{"amount":5,"time":"2027-01-06T09:00:00Z"}`),
    ("id", `{"id":"","amount":5,"time":"2027-01-06T09:00:00Z"}`),
    ("amount", `{"id":"c","amount":-5,"time":"2027-01-06T09:00:00Z"}`),
    ("amount", `{"id":"c","amount":5.5,"time":"2027-01-06T09:00:00Z"}`),
    ("amount", `{"id":"c","amount":9223372036854775808,"time":"2027-01-06T09:00:00Z"}`),
    ("fee", `{"id":"c","amount":5,"fee":-1,"time":"2027-01-06T09:00:00Z"}`),
    ("fee", `{"id":"c","amount":9223372036854775807,"fee":1,"time":"2027-01-06T09:00:00Z"}`),
    ("reference", `{"id":"c","amount":5,"reference":7,"time":"2027-01-06T09:00:00Z"}`),
    ("time", `{"id":"c","amount":5,"time":"2027-01-06T09:00:00"}`),
    ("id", `{"reverses":"c","time":"2027-01-06T09:00:00Z"}`),
    ("reverses", `{"id":"r","reverses":7,"time":"2027-01-06T09:00:00Z"}`),
    ("reverses", `{"id":"r","reverses":"\ud83d","time":"2027-01-06T09:00:00Z"}`),
    ("amount", `{"id":"r","reverses":"","time":"2027-01-06T09:00:00Z"}`),
    ("time", `{"id":"r","reverses":"c"}`),
  )
  expect parse_line(:processor, line) fails json.Error { path, .. } and path == field
}

test "no bytes make the reader panic" (feed: Feed, bytes: List<u8>) {
  _ = parse_line(feed, bytes) catch _ { return }
}

test "a label with half a character is refused, since different halves would be read alike" {
  field = each("id", "reference", "terminal")
  good = `{"id":"id","reference":"reference","terminal":"terminal","amount":5,`
    + `"time":"2027-01-06T09:00:00Z"}`
  line = good.replace(":\"{field}", each(`:"\ud83d`, `:"\ude00`))
  expect parse_line(:ledger, line) fails json.Error { path, .. } and path == field
}

test "half a character in a field that isn't read does no harm, and nor does a whole one in a label" {
  line = `{"id":"\ud83d\ude00\\ud83d","note":"\ud83d","amount":5,"time":"2027-01-06T09:00:00Z"}`
  expect parse_line(:ledger, line) == :record(Record { id: `😀\ud83d`, amount: 5, time: morning })
}
