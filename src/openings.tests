test "the gates move steadily between ticks" {
  expect List.filled_by(5, step => between_ticks(0.5, start_position, start_position / 2, step, 4))
    == [0.5, 0.4375, 0.375, 0.3125, 0.25]
}

// In doubles, 1 + (0.1 - 1) is less than 0.1.
test "rounding doesn't reopen gates that slam to their knee and then rest for a tick" {
  expect between_ticks(1.0, start_position, start_position / 10, 2, 2)
    == between_ticks(1.0, start_position / 10, start_position / 10, 1, 2)
}
