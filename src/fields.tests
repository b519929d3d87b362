expect read_count("Ducklings", each("1500", " 1,500 ")) == 1500
expect read_count("Ducklings", "1,000,000") == 1_000_000

test "a count that's mistyped or out of range is refused" {
  typed = each("", "0", "-5", "1.5", "15,00", "1000001", "99999999999999999999", "ten")
  expect read_count("Ducklings", typed) fails Mistake { field: "Ducklings", .. }
}

expect read_name("Farmer", " สมศักดิ์ ") == "สมศักดิ์"
expect read_name("Farmer", each(" ", "a\x1bb")) fails Mistake { .. }
