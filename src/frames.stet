// A packed line, which is NUMBER BODY CHECK.
import codec
import crc
import ./blocks
import ./rows { Count }

// What a good line holds: its number, and the plain lines that its body stands for.
pub data Frame { number: Count, plain: List<u8> }

pub table Damage | message: LogLine {
  bad_form       | "it isn't a number, a body and a check"
  wrong_check    | "its check is wrong"
  bad_block      | "its block of rows is malformed"
}

// Returns the line without an ending.
pub fn write(number: Count, body: [u8]) -> List<u8> {
  claim result == written(number, body)

  checked = concat(["{number} ", body])
  concat([checked, " ", check_of(checked)])
}

pub fn read(line: [u8]) -> Frame {
  claim succeeds == (meaning(line) is not none)
  claim if succeeds {
    meaning(line) is some((number, plain)) and result.number == number and result.plain == plain
  }

  (checked, some(check)) = line.cut_last(' ') else fail Damage.bad_form
  (digits, some(body)) = checked.cut(' ') else fail Damage.bad_form
  number = digits.parse_digits(10) else fail Damage.bad_form
  if body.is_empty() { fail Damage.bad_form }
  if check != check_of(checked).bytes { fail Damage.wrong_check }
  Frame { number, plain: blocks.unpack(body) else fail Damage.bad_block }
}

fn check_of(checked: [u8]) -> Text {
  claim result.bytes == check_for(checked)

  codec.hex(crc.crc32(0, checked).be_bytes())
}

spec fn check_for(checked: [u8]) -> [u8] {
  codec.hex_of(big_endian_bytes(crc.crc32_of(0, checked), 4))
}

pub spec fn written(number: Int, body: [u8]) -> [u8] {
  checked = signed_decimal(number) + [' '] + body
  checked + [' '] + check_for(checked)
}

// A line's number and the plain lines that it stands for, or none if it's damaged.
pub spec fn meaning(line: [u8]) -> (Int, [u8])? {
  claim if result is some((number, _)) { number >= 0 }

  space = try line.find_last(' ')
  checked = line[..space]
  (digits, some(body)) = checked.cut(' ') else return none
  if body.size == 0 or line[space + 1..] != check_for(checked) { return none }
  (try digits.parse_digits(10), try blocks.meaning(body))
}

// A line gives back its number, and all that its body stands for. Nothing in it is taken for an
// ending.
pub proof fn reads_back(number: Count, body: [u8], plain: [u8]) {
  require body.size > 0, not body.has('\n'), blocks.meaning(body) == plain

  spec line = written(number, body)
  claim meaning(line) == (number, plain)
  claim not line.has('\n') and not line.ends_with("\r")

  digits = signed_decimal(number)
  checked = digits + [' '] + body
  codec.hex_digits_match_bytes(big_endian_bytes(crc.crc32_of(0, checked), 4))
}

// No line is still good after one of its bytes is changed, wherever that is.
pub proof fn change_is_caught(line: [u8], at: Int, byte: u8) {
  require meaning(line) is not none, 0 <= at < line.size, byte != line[at]

  spec changed = line.with_item_at(at, byte)
  claim meaning(changed) is none

  space = line.size - 9  // the one before the check's eight digits
  if meaning(changed) is not none and at < space {
    prove changed[space + 1..] == line[space + 1..]
    crc.crc32_shows_change(0, line[..space], at, byte)
    check_gives_sum(line[..space])
  }
}

proof fn check_gives_sum(checked: [u8]) {
  claim codec.hex_decoded(check_for(checked)) is some(sum)
    and big_endian(sum) == crc.crc32_of(0, checked)

  codec.hex_round_trip(big_endian_bytes(crc.crc32_of(0, checked), 4))
}
