import ./pair { Pair }
import ./samples { fitted }
import ./settings { Choices, Settings }

fn sample() -> Record {
  staged = fitted().staging(Settings.new(10, 8))
  Record { pair_id: "a pair", aid: staged.left.adjusted(:step(-2)) }
}

test "a record reads back" { expect decode(encode(sample())) == sample() }

test "any aid reads back, unless its change number is out of reach" (held: Aid, line: Text) {
  record = sample().updated(held, [line], Moment.epoch())
  if held.latest().number > 1 << 62 {
    expect decode(encode(record)) fails :unknown
  } else {
    expect decode(encode(record)) == record
  }
}

test "a change to any byte, or a cut at any byte, is damage" {
  file = encode(sample()).into_bytes()
  for at in 0..file.size {
    var changed = copy file
    changed[at] = changed[at] ^ 1
    expect decode(changed) fails :damaged
    expect decode(file[..at]) fails :damaged
  }
}

test "a damaged file shows its owner, unless that's what was damaged" {
  id = "dae51b85-d023-48de-8dd3-288f9d991986"
  file = encode(Record { ..sample(), pair_id: id })
  expect remains(file.first_bytes(200)) == Remains { pair_id: id, side: :left }
  expect remains(file.first_bytes(60)) == Remains { pair_id: none, side: none }
  expect remains(file.replace("dae5", "????")) == Remains { pair_id: none, side: :left }
  expect remains(file.replace(`: "left"`, `: "lefu"`)) == Remains { pair_id: id, side: none }
}

test "an id with a few wrong digits is still the same id" {
  id = "dae51b85-d023-48de-8dd3-288f9d991986"
  expect is_alike(id.replace("dae51b85", "00000000"), id)
  expect not is_alike("7c9e6679-7425-40de-944b-e07fc1f90ae7", id)
}

test "a whole file with contents that this version wouldn't write is unknown" {
  (from, to) = each(
    (`"pair_id"`, `"colour":"beige","pair_id"`),
    (`"volume":3`, `"volume":11`),  // This is above the staged ceiling.
    (`"number":2`, `"number":1`),
    (`"number":2`, `"number":9223372036854775807`),
  )

  body = json.encode(sample())
  expect body.contains(from)
  expect decode(with_checksum(body.replace(from, to))) fails :unknown
}

test "the history keeps its latest hundred entries" {
  full = sample().updated(sample().aid, List.filled_by(103, i => "line {i}"), Moment.epoch())
  expect full.history.size == 100 and full.history[0].text == "line 3"
  expect decode(encode(full)) == full
}

test "a whole file that keeps the running program, or one above a ceiling, is unknown" {
  (from, to) = each((`"kept":{"everyday"`, `"kept":{"music"`), (`{"volume":6`, `{"volume":13`))
  switched = Pair.new(Settings.new(12, 8).changed(:set(Choices { program: :music })))
  body = json.encode(Record { pair_id: "a pair", aid: switched.left })
  expect decode(with_checksum(body)).aid == switched.left
  expect body.contains(from)
  expect decode(with_checksum(body.replace(from, to))) fails :unknown
}

test "an account is stored for just as long as its change is staged" {
  account = Account { reasons: ["why"], name: "change 2", effects: ["what else"] }
  staged = sample().staging(sample().aid, account)
  adjusted = staged.updated(staged.aid.adjusted(:reset), [], Moment.epoch())
  expect decode(encode(adjusted)).account == account
  settled = adjusted.updated(adjusted.aid.settled_quietly(), [], Moment.epoch())
  expect not encode(settled).contains("account")
}
