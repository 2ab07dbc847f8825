pub fn dollars(text: Str) -> Amount { Amount.read(text) else panic("that isn't an amount") }

// An empty `to` leaves the band with no upper end.
pub fn band(from: Str, to: Str = "") -> Band {
  Band { from: dollars(from), to: if to.is_empty() { none } else { dollars(to) } }
}

test "an amount is read to the cent, however it's written" {
  expect Amount.read(each("25000.5", "25,000.50", " $25,000.50 "))?.cents == 2_500_050
  expect Amount.read("0.01")?.cents == 1
  expect Amount.read("1.15")?.cents == 115
  expect Amount.read("1,000,000")?.cents == 100_000_000
  expect Amount.read("999,999,999,999.99")?.cents == max_cents
}

test "an amount that's unclear or out of range is refused, and never rounded" {
  expect Amount.read(each("", "abc", "1.005", "1,50", "25.000,00", ",100", "1,0000", "1.", "1e3"))
    is none
  expect Amount.read(each("0", "-5", "1.-5", "1000000000000", "99999999999999999999")) is none
}

test "a decimal comma after a zero isn't taken for thousands" {
  expect Amount.read(each("0,500", "$0,010", "00,100.00")) is none
}

test "commas are only accepted just where the amount would be printed with them" {
  var texts: List<Text> = [""]
  for _ in 0..9 {
    texts = texts.flat_map(text => ["{text}0", "{text}5", "{text},"])
    for text in texts {
      if text.has(',') and Amount.read(text) is some(amount) { expect "{amount}" == "{text}.00" }
    }
  }
}

test "an amount reads back as it's printed" (amount: Amount) {
  expect Amount.read(amount.label()) == amount
}

test "a band is described by its ends" {
  expect band("0.01").label() == "Any amount"
  expect band("0.01", "50").label() == "Up to $50.00"
  expect band("50.01", "1000").label() == "$50.01 to $1,000.00"
  expect band("50.01", "50.01").label() == "Exactly $50.01"
  expect band("50.01").label() == "$50.01 and above"
}

test "a gap of one cent is found, and bands that touch leave none" {
  expect uncovered([band("100.02"), band("0.01", "100")]) == [band("100.01", "100.01")]
  expect uncovered([band("100.01"), band("0.01", "100")]).is_empty()
  expect uncovered([]) == [band("0.01")]
  expect uncovered([band("5", "90"), band("10", "20")]) == [band("0.01", "4.99"), band("90.01")]
}
