// The one file that an aid keeps: a line with a checksum, and then JSON.
import crc
import json { Json }
import ./aid { Aid }

// `pair_id` is the same in two aids that were fitted together.
// `history` is for people to read, oldest first. Recovery depends on neither it nor the clock.
pub data Record { pair_id: Text, aid: Aid, history: List<Entry> = [] }

pub data Entry { at: Moment, text: Text }

pub Record is Json { is_saved = true }

// A file is `damaged` if it fails its checksum. One that passes and still can't be read is
// `unknown`. A later version may have written it, so it mustn't be replaced.
pub type Unreadable = damaged | unknown

// No pair gets this far, and refusing more leaves room to count on.
const max_change_number = 1 << 62

// The whole file is written at every save, so it mustn't keep growing.
const max_entries = 100

// The lines go into the same write as the change that they describe, so a crash can't part them.
pub fn Record.updated(self, next: Aid, lines: [Text], now: Moment) -> Record {
  history = @history + lines.map(text => Entry { at: now, text })
  Record { ..self, aid: next, history: history.last_items(max_entries) }
}

pub fn encode(record: Record) -> Text { with_checksum(json.pretty(json.encode(record)) + "\n") }

pub fn decode(file: [u8]) -> Record {
  (first_line, some(body)) = file.cut('\n') else fail Unreadable.damaged
  if first_line != checksum_line(body).bytes { fail Unreadable.damaged }
  record = json.decode_saved<Record>(body) catch _ { fail Unreadable.unknown }
  if record.aid.latest().number > max_change_number { fail Unreadable.unknown }
  record
}

fn with_checksum(body: Str) -> Text { "{checksum_line(body)}\n{body}" }

fn checksum_line(body: [u8]) -> Text { "twoears crc32 {Int(crc.crc32(0, body)).hex(8)}" }
