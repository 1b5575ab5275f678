// Reads one line of a contact log.
import ./pocket { Part }
import ./track { Frame }

// The frame after it has to have a number too.
pub type LoggedFrame = Frame where it < Int.max_value()

pub data Change { frame: LoggedFrame, molecule: Str, part: Part, is_formed: Bool }

// A log that begins with `start` lists the contacts that are held in its first frame. One that
// begins with `resume` carries them over from the frame before.
pub data Header { frame: LoggedFrame, keeps_contacts: Bool }

pub type Line = blank | header(Header) | change(Change) | end(LoggedFrame)

pub table Malformed | message: Str {
  not_utf8          | "the line isn't UTF-8"
  bad_shape         | "expected `FRAME MOLECULE + PART`, `FRAME MOLECULE - PART` or `end FRAME`"
  bad_frame         | "a frame has to be a whole number, from 0 to 9223372036854775806"
  bad_part          | "a part has to be a whole number"
}

pub fn parse(line: [u8]) -> Line {
  text = line.cut('#').0.utf8() else fail Malformed.not_utf8
  var words = text.words()
  first = words.next() else return :blank
  second = words.next() else fail Malformed.bad_shape
  sign = words.next() else {
    return match first {
      "start" => :header(Header { frame: parse_frame(second), keeps_contacts: false })
      "resume" => :header(Header { frame: parse_frame(second), keeps_contacts: true })
      "end" => :end(parse_frame(second))
      else => fail Malformed.bad_shape
    }
  }

  part = words.next() else fail Malformed.bad_shape
  if words.next() is not none or sign is not "+" | "-" { fail Malformed.bad_shape }
  :change(Change {
    frame: parse_frame(first),
    molecule: second,
    part: part.to_int() else fail Malformed.bad_part,
    is_formed: sign == "+",
  })
}

fn parse_frame(word: Str) -> LoggedFrame {
  number = word.parse_digits(10) else fail Malformed.bad_frame
  LoggedFrame.of(number) else fail Malformed.bad_frame
}

test "each kind of line is read" {
  expect parse("  # a comment") == :blank
  expect parse("start 0") == :header(Header { frame: 0, keeps_contacts: false })
  expect parse("resume 5") == :header(Header { frame: 5, keeps_contacts: true })
  expect parse("end 9223372036854775806") == :end(9223372036854775806)
  expect parse("12\tBEN1 + 189  # Asp")
    == :change(Change { frame: 12, molecule: "BEN1", part: 189, is_formed: true })
  expect parse("12 end - -3")
    == :change(Change { frame: 12, molecule: "end", part: -3, is_formed: false })
}

test "a malformed line is refused" {
  expect parse(each("end", "stop 3", "1 A +", "1 A * 2", "1 A + 2 3")) fails :bad_shape
  expect parse(each("-1 A + 2", "1.5 A + 2", "end 9223372036854775807")) fails :bad_frame
  expect parse("1 A + ASP") fails :bad_part
  expect parse([0xff]) fails :not_utf8
}
