// Numbers as a teacher writes and reads them.
import big { Nat }
import system
import ./formula { Positive, positive }

// A mistake in what the user wrote, with a message that says how to mend it.
pub data Mistake { message: Text }

const number_words: List<Text> = [
  "one", "two", "three", "four", "five", "six", "seven", "eight", "nine", "ten", "eleven", "twelve",
]

const digit_set = ascii_set("0123456789")
const digit_or_comma_set = ascii_set("0123456789,")

// A few typed characters, such as 9^99999999999, could otherwise ask for more memory than there
// is. This allows 10^1000000. Numbers that are written out in digits have no limit.
const max_power_bits = 4_000_000

// What a number word stands for. This is kept apart from `number_words`, which it checks.
spec fn word_value(word: [u8]) -> Int? {
  match word {
    "one" => 1
    "two" => 2
    "three" => 3
    "four" => 4
    "five" => 5
    "six" => 6
    "seven" => 7
    "eight" => 8
    "nine" => 9
    "ten" => 10
    "eleven" => 11
    "twelve" => 12
    else => none
  }
}

spec fn without_commas(written: [u8]) -> [u8] { written.filter(c => c != ',') }

// Digits with commas stand for a number only if that's just how the number is written.
spec fn digits_value(written: [u8]) -> Int? {
  digits = without_commas(written)
  if digits.size == 0 or not every c in digits { '0' <= c <= '9' } { return none }
  value = value_of_digits(digits, 10)
  if written == digits or written == decimal_with_commas(value) { value } else { none }
}

spec fn power_value(word: [u8]) -> Int? {
  (left, right) = word.cut('^')
  base = try digits_value(left)
  written_exponent = right else return base
  exponent = try digits_value(written_exponent)
  big.power(base, exponent)
}

// Whether this word stands for this number.
pub spec fn spells(word: [u8], number: Int) -> Bool {
  (word_value(word) else power_value(word)) == number
}

// Whether this word is a power that's refused for its size.
pub spec fn is_too_large(word: [u8]) -> Bool {
  (left, some(right)) = word.cut('^') else return false
  base = digits_value(left) else return false
  exponent = digits_value(right) else return false
  exponent * max(big.bit_size(base), 1) > 4_000_000
}

// Whether this word has the number's digits, with the usual commas or with none.
spec fn writes_out(word: [u8], number: Int) -> Bool {
  number >= 1 and (word == decimal(number) or word == decimal_with_commas(number))
}

// Reads a number such as five, 1200, 1,200 or 10^100.
pub fn read(word: Str) -> Positive {
  claim if succeeds { spells(word, result.value()) and not is_too_large(word) }
  claim every number: Positive {
    if spells(word, number.value()) and not is_too_large(word) { succeeds }
  }

  // Whatever `exact` prints is read back, at any size.
  claim every number: Positive {
    if writes_out(word, number.value()) { succeeds and result.value() == number.value() }
  }

  if number_words.find_where(known => known == word) is some(at) { return positive(at + 1) }

  number = read_power(word)
    else fail Mistake { message: "\"{word}\" isn't a whole number such as five, 1,200 or 10^100" }
  Positive.of(number.to_integer()) else fail Mistake { message: "numbers start from 1, not 0" }
}

fn read_power(word: Str) -> Nat? {
  claim fails == is_too_large(word)
  claim if succeeds and result is some(number) { power_value(word) == number.value() }
  claim if succeeds and result is none { power_value(word) is none }
  claim every number: Positive {
    if writes_out(word, number.value()) {
      succeeds and result is some(found) and found.value() == number.value()
    }
  }

  (left, right) = word.cut('^')
  base = try read_digits(left)
  exponent = try read_digits(right else return base)

  bits = exponent.to_integer().mul_int(max(base.bit_length(), 1))
  if bits.compare(positive(max_power_bits)) > 0 {
    fail Mistake { message: "{word} is too large for a power, so write it out in digits" }
  }

  base.pow(exponent.to_integer().to_int() else panic("the exponent is at most max_power_bits"))
}

// Commas have to be in the usual places, so that "1,5" isn't taken for 15.
fn read_digits(written: Str) -> Nat? {
  claim if result is some(number) { digits_value(written) == number.value() }
  claim if result is none { digits_value(written) is none }
  claim every number: Positive {
    if writes_out(written, number.value()) {
      result is some(found) and found.value() == number.value()
    }
  } by {
    decimal_without_commas(number.value())
    decimal_back(number.value())
  }

  proof replacing_drops_commas(written)
  digits = written.replace(",", "")
  number = try Nat.parse_decimal(digits, system.no_limit)
  if written == digits or written == exact(number.to_integer()) { number } else { none }
}

proof fn replacing_drops_commas(written: [u8]) {
  decreases written.size
  claim written.replace(",", "") == without_commas(written)

  if written.find_bytes(",") is some(at) {
    replacing_drops_commas(written[at + 1..])
    prove written == written[..at] + [','] + written[at + 1..]
    prove every c in written[..at] { c != ',' }
  } else {
    prove every c in written { c != ',' }
  }
}

// Writes every digit of a number, with commas between the thousands.
pub fn exact(number: big.Integer) -> Text {
  claim result == decimal_with_commas(number.value())

  number.decimal().with_commas()
}

// Fits a number into three lines, each with this many groups of three digits. If it's too long for
// that, the middle line says how many digits it has. It's never rounded.
pub fn in_three_lines(number: big.Integer, groups_per_line: Int) -> List<Text> {
  require groups_per_line > 0

  written = exact(number)
  groups = written.split(',').list()
  if groups.size > 3 * groups_per_line {
    digits = written.size - written.count(",")
    return [
      groups.first_items(groups_per_line).join(",") + "…",
      "{digits.with_commas()} digits",
      "…" + groups.last_items(groups_per_line).join(","),
    ]
  }

  groups.chunks(groups_per_line)
    .map(line => line.join(","))
    .join(",\n")
    .lines()
    .map(line => "{line}")
}

// Shortens each very long number in a sentence to its two ends and its count of digits.
pub fn abridge(sentence: Str) -> Text {
  var short = "", rest = sentence
  while rest.find_in(digit_set) is some(start) {
    number = rest[start..rest.skip(start, digit_or_comma_set)].trim_suffix(",")
    groups = number.split(',').list()
    short.add(rest[..start])
    if groups.size > 9 and groups[1..].all(group => group.size == 3) {
      digits = (number.size - number.count(",")).with_commas()
      short.add("[{groups[0]},{groups[1]}…{groups[groups.size - 1]}: {digits} digits]")
    } else {
      short.add(number)
    }

    rest = rest[start + number.size..]
  }

  short + rest
}
