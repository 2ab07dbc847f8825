// Amounts in US dollars, and bands of them. Everything is counted in whole cents, so nothing is
// ever rounded.
import json { Json }

// This is just under a trillion dollars. A band with no upper end goes up to it.
pub const max_cents = 99_999_999_999_999

pub type Cents = Int where 1 <= it <= max_cents
pub data Amount { cents: Cents }

pub Amount is Shown {
  fn text(self) -> Text {
    "{(@cents / 100).with_commas()}.{(@cents % 100).zero_pad(2)}"
  }
}

// This ends the message for any text that isn't an amount, which may just be out of range.
pub const how_to_type =
  "dollars and cents, such as 25,000.00. Amounts run from $0.01 to $999,999,999,999.99"

pub Amount is FromText {
  misfit = "must be {how_to_type}"

  // Reads an amount as it's written on a contract, such as "$25,000.50" or "25000".
  fn read(text: Str) -> Amount? {
    trimmed = text.trim()
    (whole, fraction) = (trimmed.strip_prefix("$") else trimmed).cut('.')
    dollars = try read_dollars(whole)
    cents = try read_cents(fraction else "00")
    Amount { cents: try Cents.of(try (try dollars.checked_mul(100)).checked_add(cents)) }
  }
}

// Commas have to mark off the thousands, since "1,50" or "0,500" may well have a decimal comma.
fn read_dollars(text: Str) -> Int? {
  dollars = try text.replace(",", "").parse_digits(10)
  if text.has(',') and text != dollars.with_commas() { none } else { dollars }
}

fn read_cents(text: Str) -> Int? {
  match text.size {
    1 => "{text}0".parse_digits(10)
    2 => text.parse_digits(10)
    else => none
  }
}

pub fn Amount.label(self) -> Text { "${self}" }

// A band includes both of its ends. With no `to`, it has every amount from `from` up.
pub data Band { from: Amount, to: Amount? }
  where from.cents <= (to?.cents else max_cents), "The highest amount can't be below the lowest."

pub Band is Json

pub fn Band.new(low: Cents, high: Cents) -> Band {
  require low <= high

  Band {
    from: Amount { cents: low },
    to: if high == max_cents { none } else { Amount { cents: high } },
  }
}

pub fn Band.low(self) -> Cents { @from.cents }
pub fn Band.high(self) -> Cents { @to?.cents else max_cents }

pub fn Band.has(self, cents: Cents) -> Bool {
  claim result == not (cents < @from.cents or (@to is some(to) and cents > to.cents))

  @low() <= cents <= @high()
}

pub fn Band.label(self) -> Text {
  match @to {
    none if @low() == 1 => "Any amount"
    none => "{@from.label()} and above"
    some(to) if to == @from => "Exactly {to.label()}"
    some(to) if @low() == 1 => "Up to {to.label()}"
    some(to) => "{@from.label()} to {to.label()}"
  }
}

pub spec fn covers(bands: [Band], cents: Cents) -> Bool {
  any band in bands { band.has(cents) }
}

// Returns the amounts that are in none of `bands`, lowest first.
pub fn uncovered(bands: [Band]) -> List<Band> {
  claim every cents: Cents { covers(result, cents) != covers(bands, cents) }

  in_order = bands.sorted_by(band => band.low())
  var gaps = List<Band>(), next = 1
  for i, band in in_order {
    // Each amount below `next` is in a gap or in a band, but not in both.
    invariant 1 <= next <= max_cents + 1
    invariant every gap in gaps { gap.high() < next }
    invariant every done in in_order[..i] { done.high() < next }
    invariant every cents: Cents {
      cents >= next or covers(gaps, cents) != covers(in_order, cents)
    }

    if next < band.low() { gaps.push(Band(next, band.low() - 1)) }
    next = max(next, band.high() + 1)
  }

  if next <= max_cents { gaps.push(Band(next, max_cents)) }
  gaps
}
