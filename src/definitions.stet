// Reads the file that defines the pockets.
import ./pocket { Part, Pocket, Role }

pub data Error { line: Int?, message: Text }

// What's wrong with a line, before its number is added.
data Mistake { message: Text }

pub fn parse(text: Str) -> List<Pocket> {
  var pockets = List<Pocket>()
  for index, line in text.trim_prefix("\u{feff}").lines() {
    words = line.cut('#').0.words().list()
    add_line(edit pockets, words) catch e { fail Error { line: index + 1, message: e.message } }
  }

  if pockets.is_empty() { fail Error { line: none, message: "it defines no pocket" } }
  for pocket in pockets {
    if not pocket.roles.any((_, role) => role is :inner) {
      fail Error { line: none, message: "pocket {pocket.name} has no inner parts" }
    }
  }

  pockets
}

fn add_line(edit pockets: List<Pocket>, words: [Str]) {
  match words {
    [] => {}
    ["pocket", name] => {
      if pockets.any(pocket => pocket.name == name) {
        fail Mistake { message: "there's already a pocket {name}" }
      }

      pockets.push(Pocket { name })
    }
    ["pocket", ..] => fail Mistake { message: "expected `pocket NAME`" }
    else => {
      edit pocket = pockets.last() else fail Mistake { message: "expected `pocket NAME` first" }
      add_parts(edit pocket, words)
    }
  }
}

fn add_parts(edit pocket: Pocket, words: [Str]) {
  match words {
    ["inner", _, ..] => for word in words[1..] { add_part(edit pocket, parse_part(word), :inner) }
    ["surrounding", _, ..] => for word in words[1..] {
      part = parse_part(word)
      role = gate_role(edit pocket, "{part}")
      add_part(edit pocket, part, role)
    }
    ["gate", name, _, ..] => {
      if not is_gate_name(name) {
        fail Mistake { message: "a gate's name is a letter and then letters, digits, - or _" }
      }

      role = gate_role(edit pocket, name)
      for word in words[2..] { add_part(edit pocket, parse_part(word), role) }
    }
    else => fail Mistake {
      message: "expected `inner PART...`, `surrounding PART...` or `gate NAME PART...`",
    }
  }
}

fn parse_part(word: Str) -> Part {
  word.to_int() else fail Mistake { message: "{word} isn't the number of a part" }
}

fn add_part(edit pocket: Pocket, part: Part, role: Role) {
  if pocket.roles.has(part) {
    fail Mistake { message: "part {part} is already in pocket {pocket.name}" }
  }

  pocket.roles[part] = role
}

// Adds the gate if it's new.
fn gate_role(edit pocket: Pocket, name: Str) -> Role {
  if pocket.gates.find_where(gate => gate == name) is some(known) { return :surrounding(known) }
  pocket.gates.push(name)
  :surrounding(pocket.gates.size - 1)
}

// Such a name can't be mistaken for a part's number or for the punctuation in a route.
fn is_gate_name(name: Str) -> Bool {
  name.get(0) is some(first)
    and first.is_letter()
    and name.bytes.all(byte => byte.is_letter() or byte.is_digit() or byte is '-' | '_')
}
