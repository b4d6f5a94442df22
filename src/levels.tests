test error_at {
  0, 2_097_151, 65535          => 0
  half_level, 3200, 65535      => 50
  half_level, 3200, 7          => 7
  half_level - 32, 3200, 65535 => 25
  half_level - 16, 3200, 65535 => 37
  half_level, 63, 65535        => 0
  top_level, 1, 65535          => 65535
}

test "a higher level is never finer" (level: Level, strength: Strength, limit: MaxError) {
  expect error_at(max(level - 1, 0), strength, limit) <= error_at(level, strength, limit)
}
