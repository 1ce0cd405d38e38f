// What descriptions and machine models have in common: entries with indented lines, and facts.

import ./items { Action, Fact, Item, Kind, State }
import ./words { Word }

// Something wrong in an input file.
pub data Mistake { line: Int, message: Text }

pub data Line { number: Int, words: List<Word> }

// A line at the margin, and what's indented under it. The lines that begin with `|` are its block,
// and the others are its clauses.
pub data Entry { head: Line, clauses: List<Line> = [], block: Text? = none }

// An item that a line names.
pub data Reference { line: Int, item: Item }

pub fn Line.mistake(self, message: Str) -> Mistake { Mistake { line: @number, message } }

pub fn decode(bytes: [u8]) -> Str {
  if bytes.utf8() is some(text) { return text }
  at = bytes.find_invalid_utf8() else panic("what isn't UTF-8 goes wrong somewhere")
  fail Mistake {
    line: bytes[..at].count(byte => byte == '\n') + 1,
    message: "this line isn't UTF-8",
  }
}

const stray_cr = "a line ends in LF or CR LF, and any other CR is `\\r` in quotes"

const cut_off = "a comment at the margin ends the entry above it, "
  + "so indent the comment, or comment this line out too"

const gap_in_block =
  "a blank line can't come between two `|` lines, and an empty line is written as `|` alone"

pub fn entries(text: Str) -> List<Entry> {
  // A comment at the margin ends the last entry, and a blank line ends its block, if that has
  // begun.
  var found = List<Entry>(), has_entry_ended = false, has_block_ended = false
  for index, raw in text.lines() {
    number = index + 1

    // An editor shows a CR as the end of a line, so what follows would be misread unnoticed.
    if raw.has('\r') { fail Mistake { line: number, message: stray_cr } }

    is_indented = raw.starts_with(" ") or raw.starts_with("\t")
    if is_indented and raw.trim_start().strip_prefix("|") is some(content) {
      edit entry = entry_above(edit found, number, has_entry_ended)
      if has_block_ended { fail Mistake { line: number, message: gap_in_block } }
      line = "{content.trim_prefix(" ")}\n"
      if edit entry.block is some(block) { block.add(line) } else { entry.block = line }
      continue
    }

    split = words.split(raw) catch e { fail Mistake { line: number, message: e.message } }
    if split.is_empty() {
      if raw.starts_with("#") { has_entry_ended = true }
      if raw.is_blank() and found.last()?.block is not none { has_block_ended = true }
      continue
    }

    line = Line { number, words: split }
    if is_indented {
      entry_above(edit found, number, has_entry_ended).clauses.push(line)
    } else {
      found.push(Entry { head: line })
      has_entry_ended = false
      has_block_ended = false
    }
  }

  found
}

fn entry_above(edit found: [Entry], line: Int, has_ended: Bool) -> edit Entry fails Mistake {
  if found.is_empty() {
    fail Mistake { line, message: "this line is indented, but has nothing above it" }
  }

  if has_ended { fail Mistake { line, message: cut_off } }
  found[found.size - 1]
}

// A file has only one spelling, or two declarations could disagree about it unnoticed.
fn is_plain_path(name: Str) -> Bool {
  name.strip_prefix("/") is some(rest) and rest.split('/').all(part => part is not "" | "." | "..")
}

// Reads the word at `at` as a name, a value or a reason.
pub fn Line.text_at(self, at: Size) -> Text {
  :text(text) = @words[at]
    else fail @mistake("an `=` can't be a name, a value or a reason, unless it's in quotes")

  text
}

pub fn Line.item(self, kind: Kind, name_at: Size) -> Item {
  name = @text_at(name_at)
  if name.is_empty() { fail @mistake("a name can't be empty") }
  if kind is :file and not is_plain_path(name) {
    fail @mistake("a path must begin with /, and no part of it may be empty, . or ..")
  }

  Item { kind, name }
}

table forms(kind: Kind) -> Str {
  :file    => "`file PATH = TEXT`, `file PATH absent`, or `file PATH` above lines that begin with |"
  :setting => "`setting NAME = VALUE` or `setting NAME absent`"
  :service => "`service NAME running` or `service NAME stopped`"
}

// Reads the fact that begins at this line's word `first`. Returns none if that word isn't a kind.
pub fn Line.fact(self, first: Size, block: Text? = none) -> Fact? {
  kind = try Kind.from_name(try @words.get(first)?.spelling())
  if @words.size == first + 1 { fail @mistake("expected {forms(kind)}") }
  item = @item(kind, first + 1)
  state: State = match (kind, @words[first + 2..], block) {
    (:file, [], some(text)) => :text(text)
    (:file | :setting, [:sign | :text("="), _], none) => :text(@text_at(first + 3))
    (:file | :setting, [:text("absent")], none) => :absent
    (:service, [:text("running")], none) => :running
    (:service, [:text("stopped")], none) => :stopped
    (:service, [:text("stale")], none) => :stale
    else => fail @mistake("expected {forms(kind)}")
  }

  Fact { item, state }
}

pub fn item_text(item: Item) -> Text { "{item.kind.name} {words.word(item.name)}" }

pub fn action_text(action: Action) -> Text { "{action.verb.name} {words.word(action.name)}" }

// Writes a fact on one line.
pub fn fact_text(fact: Fact) -> Text {
  state = match fact.state {
    :text(text) => "= {words.word(text)}"
    :absent => "absent"
    :stopped => "stopped"
    :running => "running"
    :stale => "stale"
  }

  "{item_text(fact.item)} {state}"
}

// Writes a fact as an entry, with a block if it's a file that one can hold.
pub fn fact_entry(fact: Fact) -> Text {
  if fact.item.kind is :file
      and fact.state is :text(text)
      and text.strip_suffix("\n") is some(body)
      and body.chars.all(c => c is '\n' | '\t' or not c.is_unsafe_to_print()) {
    block = body.split('\n').map(line => if line.is_empty() { "  |\n" } else { "  | {line}\n" })
    return "{item_text(fact.item)}\n{block.join("")}"
  }

  "{fact_text(fact)}\n"
}
