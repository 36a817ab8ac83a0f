fn is_equal(a: Str, b: Str) -> Bool { parse(a) is not none and parse(a) == parse(b) }

fn is_unequal(a: Str, b: Str) -> Bool {
  parse(a) is not none and parse(b) is not none and parse(a) != parse(b)
}

test "a duration is the same in any unit" {
  expect is_equal("90s", each("1.5m", "1m30s", "90000ms", "1 minute 30 seconds", "PT1M30S", "90S"))
  expect is_equal("36h", each("1.5d", "P1DT12H", "2160 min"))
  expect is_equal("1w", "7 days")
  expect is_equal("1ms", "1000µs")
  expect is_equal("1us", "1000ns")
}

test "a size is the same in any unit" {
  expect is_equal("1GiB", each("1024MiB", "1Gi", "1073741824 B", "1048576 kib"))
  expect is_equal("1.5GB", each("1500MB", "1500M", "1500000k", "0.0015tb"))
}

test "a number is the same however it's written" {
  expect is_equal("0.5", each("0.50", ".5", "5e-1", "0.05E+1"))
  expect is_equal("0", "-0.0")
}

test "unequal amounts and kinds are kept apart" {
  expect is_unequal("1GB", "1GiB")
  expect is_unequal("5m", "5M")
  expect is_unequal("30", "30s")
  expect is_unequal("1ns", "1B")
  expect is_unequal("-1s", "1s")
  expect is_unequal("9007199254740993", "9007199254740992")
  expect is_unequal("100000000000000000000000001w", "100000000000000000000000000w")
}

test "anything else is no quantity" {
  expect parse(each("", "-", "s", "1.", "1.2.3", "0755", "12e4567", "5 apples", "1h30", "P1M", "P"))
    is none
}

test "sizes are equal exactly when their bytes are" (a: u16, b: u16, near: u8) {
  units = [("B", 1), ("kB", 1_000), ("KiB", 1_024), ("MB", 1_000_000), ("Mi", 1_048_576)]
  (unit, bytes) = each(units)
  total = Int(a) * bytes
  expect is_equal("{a}{unit}", "{total}B") and is_unequal("{a}{unit}", "{total + near + 1}B")
  expect is_equal("{a}{unit}", "{b}{unit}") == (a == b)
}

test "each unit has its own length" {
  for (names, nanoseconds) in [
    ("ns nanosecond nanoseconds", 1),
    ("us \u{b5}s \u{3bc}s microsecond microseconds", 1_000),
    ("ms millisecond milliseconds", 1_000_000),
    ("s sec secs second seconds", 1_000_000_000),
    ("m min mins minute minutes", 60_000_000_000),
    ("h hr hrs hour hours", 3_600_000_000_000),
    ("d day days", 86_400_000_000_000),
    ("w week weeks", 604_800_000_000_000),
  ] {
    for name in names.words() { expect is_equal("1{name}", "{nanoseconds}ns") }
  }

  for power, prefix in ["K", "M", "G", "T", "P"] {
    expect is_equal("1{prefix}B", "{1000.pow(power + 1)}B")
    expect is_equal("1{prefix}iB", "{1024.pow(power + 1)}B")
  }
}

test "hours, minutes and seconds add up" (hours: u16, minutes: u16, seconds: u16) {
  total = Int(hours) * 3600 + Int(minutes) * 60 + seconds
  expect is_equal("{hours}h{minutes}m{seconds}s", "{total * 1000}ms")
  expect is_unequal("{hours}h{minutes}m{seconds}s", "{total * 1000 + 1}ms")
}

test "a factor is a positive number or fraction" {
  expect parse_factor(each("1.5", "1.5x", "3/2", "0.3/0.2")) == parse("1.5")?.amount
  expect parse_factor(each("", "x", "0", "-3", "1/0", "1/", "3s")) is none
}
