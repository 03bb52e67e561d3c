fn key(hex: Str) -> ShopKey {
  ShopKey.from_hex(hex) else panic("the test's key isn't valid")
}

// These codes came from a separate implementation of SipHash-2-4, which gave the paper's test
// vector. Codes like them are printed on wires, so if this fails, mend the code and not the test.
test "check codes never change" {
  (label, under_first_key, under_second_key) = each(
    ("W101", "F8D19", "Y3BP9"),
    ("W110", "MAXPP", "E55V1"),
    ("w101", "0C3T8", "YYXJC"),
    ("A", "VF435", "496T2"),
    ("J12-P3/4", "BVW3H", "DGZVD"),
    ("2W101A22N-WHT", "JCAPD", "KFASN"),
    ("~~~~~~~~~~~~~~~~~~~~~~~~", "7NYKV", "BPFQ3"),
  )
  expect key("000102030405060708090a0b0c0d0e0f").code_for(label) == under_first_key
  expect key("000102030405060708090A0B0C0D0E0F").code_for(label) == under_first_key
  expect key("ffffffffffffffffffffffffffffffff").code_for(label) == under_second_key
}

test "every slip of one character in a sample label changes its code" {
  shop = key("000102030405060708090a0b0c0d0e0f")
  label = "2W101A22N-WHT"
  for at in 0..label.size {
    for typed in u8('!')..=u8('~') {
      mistyped = "{label[..at]}{Char(typed)}{label[at + 1..]}"
      expect (shop.code_for(mistyped) == shop.code_for(label)) == (mistyped == label)
    }
  }
}

test "a key is exactly 32 hex digits" {
  text = each("", "0".repeat(30), "0".repeat(31), "0".repeat(34), "g".repeat(32))
  expect ShopKey.from_hex(text) is none
}

test "every digit of the key changes the codes" {
  sample = "000102030405060708090a0b0c0d0e0f"
  for at in 0..32 {
    mistyped = "{sample[..at]}{if sample[at] == 'f' { "e" } else { "f" }}{sample[at + 1..]}"
    expect key(mistyped).code_for("W101") != "F8D19"
  }
}
