import ./pair { Pair }
import ./settings { Settings }

fn sample() -> Record {
  staged = Pair.new(Settings.new(12, 8)).staging(Settings.new(10, 8))
  Record { pair_id: "a pair", aid: staged.left.adjusted(:step(-2)) }
}

test "a record reads back" { expect decode(encode(sample())) == sample() }

test "any aid reads back, unless its change number is out of reach" (held: Aid, line: Text) {
  record = sample().updated(held, [line], Moment.epoch())
  if held.latest().number > 1 << 62 {
    expect decode(encode(record)) fails :unknown
  } else {
    expect decode(encode(record)) == record
  }
}

test "a change to any byte, or a cut at any byte, is damage" {
  file = encode(sample()).into_bytes()
  for at in 0..file.size {
    var changed = copy file
    changed[at] = changed[at] ^ 1
    expect decode(changed) fails :damaged
    expect decode(file[..at]) fails :damaged
  }
}

test "a whole file with contents that this version wouldn't write is unknown" {
  (from, to) = each(
    (`"pair_id"`, `"colour":"beige","pair_id"`),
    (`"volume":3`, `"volume":11`),  // This is above the staged ceiling.
    (`"number":2`, `"number":1`),
    (`"number":2`, `"number":9223372036854775807`),
  )

  body = json.encode(sample())
  expect body.contains(from)
  expect decode(with_checksum(body.replace(from, to))) fails :unknown
}

test "the history keeps its latest hundred entries" {
  full = sample().updated(sample().aid, List.filled_by(103, i => "line {i}"), Moment.epoch())
  expect full.history.size == 100 and full.history[0].text == "line 3"
  expect decode(encode(full)) == full
}
