// The one file that an aid keeps: a line with a checksum, and then JSON.
import crc
import json { Json }
import uuid
import ./aid { Aid }
import ./settings { Side }

// `pair_id` is the same in two aids that were fitted together.
// `history` is for people to read, oldest first. Recovery depends on neither it nor the clock.
// `account` explains the change that's staged, unless an earlier version staged it.
pub data Record { pair_id: Text, aid: Aid, history: List<Entry> = [], account: Account? = none }

pub data Entry { at: Moment, text: Text }

// What's said of a change, by whichever run completes it. It's stored because the first aid to
// commit forgets what it was worked out from.
pub data Account { reasons: List<Text>, name: Text, effects: List<Text> }

pub Record is Json { is_saved = true }

// A file is `damaged` if it fails its checksum. One that passes and still can't be read is
// `unknown`. A later version may have written it, so it mustn't be replaced.
pub type Unreadable = damaged | unknown

// Whose aid a damaged file still says that it is. Each part is none if the damage took it.
pub data Remains { pair_id: Text?, side: Side? }

// No pair gets this far, and refusing more leaves room to count on.
const max_change_number = 1 << 62

// The whole file is written at every save, so it mustn't keep growing.
const max_entries = 100

// The lines go into the same write as the change that they describe, so a crash can't part them.
// An account lasts for as long as its change is staged.
pub fn Record.updated(self, next: Aid, lines: [Text], now: Moment) -> Record {
  history = @history + lines.map(text => Entry { at: now, text })
  Record {
    ..self,
    aid: next,
    history: history.last_items(max_entries),
    account: if next.staged is none { none } else { @account },
  }
}

// A change is staged with its account, which only joins the history once it's committed.
pub fn Record.staging(self, staged: Aid, account: Account) -> Record {
  Record { ..self, aid: staged, history: @history.last_items(max_entries), account }
}

pub fn encode(record: Record) -> Text { with_checksum(json.pretty(json.encode(record)) + "\n") }

pub fn decode(file: [u8]) -> Record {
  (first_line, some(body)) = file.cut('\n') else fail Unreadable.damaged
  if first_line != checksum_line(body).bytes { fail Unreadable.damaged }
  record = json.decode_saved<Record>(body) catch _ { fail Unreadable.unknown }
  if record.aid.latest().number > max_change_number { fail Unreadable.unknown }
  record
}

pub fn remains(file: [u8]) -> Remains {
  Remains {
    pair_id: uuid.parse(field(file, "pair_id")).map(id => "{id}"),
    side: Side.from_name(field(file, "side").utf8_lossy()),
  }
}

// The text of a field, found without parsing the JSON around it. It's empty if the name is gone.
fn field(file: [u8], name: Str) -> List<u8> {
  rest = file.cut_bytes("\"{name}\": \"").1 else return []
  rest.cut('"').0
}

pub fn Remains.may_be_partner_of(self, survivor: Record) -> Bool {
  @side != survivor.aid.side
    and (if @pair_id is some(id) { is_alike(id, survivor.pair_id) } else { true })
}

// The damage may be in the id. Two random ids differ nearly everywhere, and damage that left one
// well formed has changed only a digit or two.
pub fn is_alike(one: Str, other: Str) -> Bool {
  var same = 0
  for at, digit in one.bytes {
    if other.get(at) == digit { same += 1 }
  }

  same > one.size / 2
}

fn with_checksum(body: Str) -> Text { "{checksum_line(body)}\n{body}" }

fn checksum_line(body: [u8]) -> Text { "twoears crc32 {Int(crc.crc32(0, body)).hex(8)}" }
