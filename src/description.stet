// Reads the declarations in a description, as they're written.

import ./items { Fact, Kind }
import ./syntax { Entry, Line, Reference }

const max_retries = 10

// How many more times a failed repair may be tried in its turn. It's 0 with no `retries` line.
pub type Retries = Int where 0 <= it <= max_retries

pub data Declaration {
  line: Int,
  fact: Fact,
  requires: List<Reference> = [],
  notifies: List<Reference> = [],
  pauses: List<Reference> = [],
  retries: Retries = 0,
}

pub fn parse(text: Str) -> List<Declaration> {
  syntax.entries(text).map(entry => read_declaration(entry))
}

const clause_form =
  "expected `requires KIND NAME`, `notifies service NAME`, `pauses service NAME` or `retries N`"

fn read_declaration(entry: Entry) -> Declaration {
  head = entry.head
  fact = head.fact(0, entry.block)
    else fail head.mistake("expected file, setting or service, or else an indented line")

  if fact.state is :stale {
    fail head.mistake("a service is declared running or stopped")
  }

  var declaration = Declaration { line: head.number, fact }
  for clause in entry.clauses {
    match clause.words[..] {
      [:text("requires"), _, _] => declaration.requires.push(read_reference(clause))
      [:text("notifies"), :text("service"), _] => declaration.notifies.push(read_reference(clause))
      [:text("pauses"), ..] if fact.item.kind is :service => {
        fail clause.mistake("only a file or a setting can pause a service")
      }
      [:text("pauses"), :text("service"), _] => declaration.pauses.push(read_reference(clause))
      [:text("retries"), ..] if fact.item.kind is :service => {
        fail clause.mistake("only a file or a setting can have retries")
      }
      [:text("retries"), count] => {
        declaration.retries = max(declaration.retries, read_retries(clause, count.spelling()))
      }
      else => fail clause.mistake(clause_form)
    }
  }

  declaration
}

fn read_reference(clause: Line) -> Reference {
  kind = Kind.from_name(clause.words[1].spelling())
    else fail clause.mistake("expected file, setting or service")
  Reference { line: clause.number, item: clause.item(kind, name_at: 2) }
}

fn read_retries(clause: Line, digits: Str) -> Retries {
  if digits.parse_digits(10) is some(count) and 1 <= count <= max_retries { return Retries(count) }
  fail clause.mistake("the number of retries must be a whole number from 1 to {max_retries}")
}
