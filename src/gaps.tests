import ./helpers { bursty, heard }

// The count of what's missing after counter 255, and whether it may be whole laps more.
fn missing_after_255(next: u8, ms_later: Int) -> (i128, Bool)? {
  when_varying(bursty, heard(0, 255, 0), heard(0, next, ms_later))
    .map(gap => (gap.frames, gap.may_hide_laps))
}

test missing_after_255 {
  0, -1000     => none
  0, 254_999   => none
  0, 255_000   => (0, true)
  2, 256_999   => (2, false)
  2, 257_000   => (2, true)
  255, 254_000 => (255, false)
  255, 510_000 => (255, true)
}

test "a gap's counters wrap" {
  gap = when_varying(bursty, heard(0, 250, 0), heard(0, 0, 9000))
  expect gap?.first == 251 and gap?.last == 255
  expect when_varying(bursty, heard(0, 255, 0), heard(0, 3, 9000))?.first == 0
}
