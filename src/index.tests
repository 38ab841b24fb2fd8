import random

const header = "satellite,counter,time,status,offset,length\n"

const known: List<Satellite> = [
  Satellite { name: "A", wraps_at: 256, frame_interval: 1_000_000_000, tolerance: 2s },
  Satellite { name: "B", wraps_at: 1000, frame_interval: 1_000_000_000, tolerance: 2s },
]

// What's wrong with these rows, as the index of a download of 8 bytes.
fn complaint(rows: Str) -> Text {
  _ = parse(header + rows, known, 8) catch e { return "{e}" }
  "accepted"
}

test "only the good frames are returned" {
  rows = """
    B,999,1970-01-01T01:00:01.5+01:00,good,0,4
    ???,-1,never,damaged,4,4
    ,,,damaged,,
    A,0,1970-01-01T00:00:03Z,good,10,6
    """
  expect parse(header + rows, known, 16).entries == [
    Entry { satellite: 1, counter: 999, time: Moment.from_ms(1500), offset: 0, length: 4 },
    Entry { satellite: 0, counter: 0, time: Moment.from_ms(3000), offset: 10, length: 6 },
  ]
}

test "columns may come in any order, among others" {
  text =
    "snr,length,offset,status,time,counter,satellite\r\n9,8,0,good,1970-01-01T00:00:00Z,7,A\r\n"
  expect parse(text, known, 8).entries
    == [Entry { satellite: 0, counter: 7, time: Moment.epoch(), offset: 0, length: 8 }]
}

test "a good frame's row has to be sound" {
  at = "2027-01-07T12:00:00Z"
  for (row, mistake) in [
    ("C,1,{at},good,0,8", Mistake.unknown_satellite),
    ("A,256,{at},good,0,8", Mistake.bad_counter),
    ("A,-1,{at},good,0,8", Mistake.bad_counter),
    ("A,1,noon,good,0,8", Mistake.bad_time),
    ("A,1,{at},good,,8", Mistake.bad_place),
    ("A,1,{at},good,8,0", Mistake.bad_place),
    ("A,1,{at},good,0,99999999999999999999", Mistake.bad_place),
    ("A,1,{at},good,1,8", Mistake.past_end),
  ] {
    expect complaint(row) == "line 2: {mistake.message}"
  }
}

test "an unknown status isn't taken for damage" {
  expect complaint("A,1,2027-01-07T12:00:00Z,ok,0,8").starts_with("status: ")
}

test "an index has to reach the end of its download" {
  frame = "A,1,2027-01-07T12:00:00Z,good,0,7\n"
  expect complaint("") == "it leaves out the download's last 8 bytes"
  expect complaint(frame) == "it leaves out the download's last 1 byte"
  expect complaint(frame + ",,,damaged,7,1") == "accepted"
  expect complaint(frame + ",,,damaged,7,7") == "accepted"
}

test "a garbled damaged row doesn't hide that an index was cut short" {
  first = "A,1,2027-01-07T12:00:00Z,good,0,2\n"
  for place in ["2,60000", "60000,2", "8,2", "6,3"] {
    expect complaint("{first},,,damaged,{place}") == "it leaves out the download's last 6 bytes"
  }

  third = "A,3,2027-01-07T12:00:02Z,good,4,2\n"
  rows = "{first},,,damaged,{each(0..10)},{each(0, 1, 2, 6, 60_000)}\n{third}"
  expect complaint(rows) == "it leaves out the download's last 2 bytes"
  expect complaint(rows + "A,4,2027-01-07T12:00:03Z,good,6,2") == "accepted"
}

test "two stray quotes don't hide the good rows between them" {
  rows = """
    "x,,,damaged,0,2
    A,1,2027-01-07T12:00:00Z,good,2,4
    y",,,damaged,6,2
    """
  expect complaint(rows) == "line 2: a quoted cell takes in lines that may be good frames' rows"

  text = "{header.trim()},\"note\nA,1,2027-01-07T12:00:00Z,good,0,4,x\"\n,,,damaged,4,4,"
  expect parse(text, known, 8) fails BadIndex.bad_row(1, :hidden_rows)
}

test "the row that reaches the end doesn't have to be the last" {
  frame = "A,1,2027-01-07T12:00:00Z,good"
  expect complaint("{frame},4,4\n{frame},0,4") == "accepted"
  expect complaint("{frame},0,4\n,,,damaged,4,4\n,,,damaged,0,1\n,,,damaged,,") == "accepted"
}

// The first stretch that these rows leave out of a download of 12 bytes.
fn omission(rows: Str) -> Stretch? { parse(header + rows, known, 12).first_omission(12) }

test "an empty damaged row lists nothing, even at the download's end" {
  frame = "A,1,2027-01-07T12:00:00Z,good"
  expect omission("{frame},0,4\n,,,damaged,6,0\n{frame},8,4") == Stretch { offset: 4, end: 8 }
  expect omission("{frame},0,6\n,,,damaged,12,0") == Stretch { offset: 6, end: 12 }
  expect omission("{frame},0,7\n,,,damaged,12,0") is none
}

test "a row that runs past the end only lists a partial frame if no good row follows it" {
  frame = "A,1,2027-01-07T12:00:00Z,good"
  expect omission("{frame},0,7\n{frame},10,2\n,,,damaged,7,7") is none
  expect omission("{frame},0,7\n,,,damaged,7,7\n{frame},10,2") == Stretch { offset: 7, end: 10 }
}

test "a damaged index never names bytes outside its download" (position: u8, new_byte: u8?) {
  var bytes =
    concat([header, "A,1,2027-01-07T12:00:00Z,good,0,4\nB,2,2027-01-07T12:00:01Z,good,4,4"])
  at = Int(position) % bytes.size
  if new_byte is some(byte) { bytes[at] = byte } else { bytes.truncate(at) }
  Listing { entries, .. } = parse(bytes.utf8_lossy(), known, 8) catch _ { return }
  expect entries.size == 2 and entries.all(entry => entry.offset + entry.length <= 8)
}

// `good` has the offsets of the good frames, which are a byte long.
data MadeUp { text: Text, good: List<Int>, download_size: Size }

// An index that begins and ends with a good row. The damaged rows have garbage in the same column.
fn garbled_index(seed: u32, is_quoted: Bool) -> MadeUp {
  pieces: List<Text> = ["\"", "\"", "\"", ",", "\n", "\r\n", "x", "damaged", "7"]
  var rng = random.new(seed), text: Text = "{header.trim()},note\n", good = List<Int>()
  download_size = 2 + rng.below(6)
  column = [0, 1, 2, 4, 5, 6][rng.below(6)]
  for at in 0..download_size {
    var cells: List<Text> = ["A", "{at}", "2027-01-07T12:00:00Z", "good", "{at}", "1", ""]
    if 0 < at < download_size - 1 and rng.below(2) == 0 {
      garbage = List.filled_by(rng.below(3), _ => pieces[rng.below(pieces.size)]).join("")
      cells[column] = if is_quoted { "\"{garbage.replace("\"", "\"\"")}\"" } else { garbage }
      cells[3] = "damaged"
    } else {
      good.push(at)
    }

    text.add("{cells.join(",")}\n")
  }

  MadeUp { text, good, download_size }
}

test "whatever its damaged rows hold, an index is refused or gives every good frame" (seed: u32) {
  for variant in 0..50 {
    made_up = garbled_index(seed +% u32(variant), is_quoted: false)
    Listing { entries, .. } = parse(made_up.text, known, made_up.download_size) catch _ { continue }
    expect entries.map(entry => Int(entry.offset)) == made_up.good
  }
}

test "an index isn't refused if its damaged rows' cells are quoted" (seed: u32) {
  made_up = garbled_index(seed, is_quoted: true)
  entries = parse(made_up.text, known, made_up.download_size).entries
  expect entries.map(entry => Int(entry.offset)) == made_up.good
}
