const header = "satellite,wraps_at,frame_interval,time_tolerance\n"

fn complaint(rows: Str) -> Text {
  _ = parse(header + rows) catch e { return "{e}" }
  "accepted"
}

test "each row describes a satellite" {
  expect parse(header + "AURORA,16384,1.5ms,2s\nBOREAS,10000,1s,1m\n") == [
    Satellite { name: "AURORA", wraps_at: 16384, frame_interval: 1_500_000, tolerance: 2s },
    Satellite { name: "BOREAS", wraps_at: 10000, frame_interval: 1_000_000_000, tolerance: 1m },
  ]
}

test "a mistake is reported with its line" {
  expect complaint(",256,1s,2s") == "line 2: the satellite has no name"
  expect complaint("A,256,1s,2s\nA,512,1s,2s") == "line 3: the satellite is listed twice"
  expect complaint("A,256,0s,2s") == "line 2: frame_interval has to be more than 0"
  expect complaint("A,256,1s,-2s") == "line 2: time_tolerance has to be at least 1ms"
  expect complaint("A,1,1s,2s") == "wraps_at: has to be from 2 to 2^56, on line 2"
  expect complaint("A,256,fast,2s").starts_with("frame_interval: ")
}

test "times have to be fine enough to tell one lap from the next" {
  expect complaint("A,256,1s,63.999s") == "accepted"
  expect complaint("A,256,1s,64s")
    == "line 2: the counter has to take more than 4 times time_tolerance to wrap"
}

fn pace_of(cell: Str) -> Text {
  text = "{header.trim()},pace\nA,256,1s,2s,varying\nB,256,1s,2s,{cell}\n"
  satellites = parse(text) catch e { return "{e}" }
  satellites[1].pace.name
}

test "a satellite is steady unless its pace says otherwise" {
  expect parse(header + "A,256,1s,2s")[0].pace == :steady
  expect pace_of(each("", `""`, "steady")) == "steady"
  expect pace_of("varying") == "varying"
}

test "any other pace is reported with its line" {
  expect pace_of(each("bursty", "Varying", " varying", " ", "1"))
    == "pace: must be one of the allowed values (steady, varying), on line 3"
}
