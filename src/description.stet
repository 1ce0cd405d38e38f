// Reads the declarations in a description, as they're written.

import ./items { Fact, Kind }
import ./syntax { Entry, Line, Reference }

pub data Declaration {
  line: Int,
  fact: Fact,
  requires: List<Reference> = [],
  notifies: List<Reference> = [],
  pauses: List<Reference> = [],
}

pub fn parse(text: Str) -> List<Declaration> {
  syntax.entries(text).map(entry => read_declaration(entry))
}

const clause_form =
  "expected `requires KIND NAME`, `notifies service NAME` or `pauses service NAME`"

fn read_declaration(entry: Entry) -> Declaration {
  head = entry.head
  fact = head.fact(0, entry.block)
    else fail head.mistake("expected file, setting or service, or else an indented line")

  if fact.state is :stale {
    fail head.mistake("a service is declared running or stopped")
  }

  var declaration = Declaration { line: head.number, fact }
  for clause in entry.clauses {
    match clause.words[..] {
      ["requires", kind, _] => declaration.requires.push(read_reference(clause, kind))
      ["notifies", "service", _] => declaration.notifies.push(read_reference(clause, "service"))
      ["pauses", ..] if fact.item.kind is :service => {
        fail clause.mistake("only a file or a setting can pause a service")
      }
      ["pauses", "service", _] => declaration.pauses.push(read_reference(clause, "service"))
      else => fail clause.mistake(clause_form)
    }
  }

  declaration
}

fn read_reference(clause: Line, kind_name: Str) -> Reference {
  kind = Kind.from_name(kind_name) else fail clause.mistake("expected file, setting or service")
  Reference { line: clause.number, item: clause.item(kind, name_at: 2) }
}
