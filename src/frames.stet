// A packed line, which is NUMBER BODY CHECK.
import codec
import crc
import ./blocks
import ./rows { Count }

// What a good line holds: its number, and the plain lines that its body stands for.
pub data Frame { number: Count, plain: List<u8> }

pub table Damage | message: LogLine {
  bad_form       | "it isn't a number, a body and a check"
  wrong_check    | "its check is wrong"
  bad_block      | "its block of rows is malformed"
}

// Returns the line without an ending.
pub fn write(number: Count, body: [u8]) -> List<u8> {
  checked = concat(["{number} ", body])
  concat([checked, " ", check_of(checked)])
}

pub fn read(line: [u8]) -> Frame {
  (checked, some(check)) = line.cut_last(' ') else fail Damage.bad_form
  (digits, some(body)) = checked.cut(' ') else fail Damage.bad_form
  number = digits.parse_digits(10) else fail Damage.bad_form
  if body.is_empty() { fail Damage.bad_form }
  if check != check_of(checked).bytes { fail Damage.wrong_check }
  Frame { number, plain: blocks.unpack(body) else fail Damage.bad_block }
}

fn check_of(checked: [u8]) -> Text { codec.hex(crc.crc32(0, checked).be_bytes()) }
