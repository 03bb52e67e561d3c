test "a request's numbers are read as millimeters" {
  line = each("MARK W1 1200 300", "  MARK\tW1  01200 300 ")
  expect parse_request(line) == Request { label: "W1", length: 12_000, pitch: 3000 }
}

test "the smallest and the largest values are accepted" {
  expect parse_request("MARK ! 1 1") == Request { label: "!", length: 10, pitch: 10 }

  label = "~".repeat(32)
  expect parse_request("MARK {label} 1000000 1000000")
    == Request { label, length: 10_000_000, pitch: 10_000_000 }
}

test "a line that isn't a whole request is rejected" {
  expect parse_request(each("", "mark W1 9 9", "MARKS W1 9 9")) fails :unknown_command
  expect parse_request(each("MARK", "MARK W1 9", "MARK W 1 9 9")) fails :bad_fields
}

test "a label that can't be printed is rejected" {
  label: List<u8> = each(List.filled(33, u8('W')), copy "Wé".bytes, ['W', 0], [127], [255])
  expect parse_request(concat([
    "MARK ",
    label,
    " 900 300",
    each("", " AVOID 0-5"),
  ])) fails :bad_label
}

test "a number that isn't a whole count of millimeters in range is rejected" {
  number = each("0", "-5", "+5", "12.5", "1e3", "9mm", "1000001", "99999999999999999999999")
  expect parse_request("MARK W1 {number} 300") fails :bad_length
  expect parse_request("MARK W1 900 {number}") fails :bad_pitch
}

test "zones are read as millimeters, in the order given" {
  expect parse_request("MARK W1 900 300 AVOID 0850-0900\t0-1 0-1 ").zones
    == [Zone { from: 8500, to: 9000 }, Zone { from: 0, to: 10 }, Zone { from: 0, to: 10 }]

  expect parse_request("MARK W1 900 300 AVOID" + " 0-900".repeat(16)).zones.size == 16
}

test "one bad zone among good ones is rejected" {
  zone = each(
    "-",
    "5-",
    "-5",
    "1-2-3",
    "1--2",
    "+1-2",
    "1-+2",
    "1 - 2",
    "AVOID",
    "0-901",
    "1-99999999999999999999",
  )
  expect parse_request("MARK W1 900 300 AVOID 0-5 {zone} 7-9") fails :bad_zone
}

test "zones are only read after a fifth word that's exactly AVOID" {
  expect parse_request(
    each("MARK W1 900 300 0-5", "MARK W1 900 300 AVOID0-5", "MARK W1 900 AVOID 0-5")
  ) fails :bad_fields
}
