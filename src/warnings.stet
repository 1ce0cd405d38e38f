// Finds the names in a machine's script that may be misspelled.

import ./items { Item }
import ./syntax

// How a line uses its item: in a `fail` or `after`, in a `while` or `unless`, or in a `leaves`.
pub type Role = action | condition | effect

pub data Mention { line: Int, item: Item, role: Role }

pub data Warning { line: Int, message: Text }

// Returns them in the mentions' order. `listed` has the items with an entry in the machine.
pub fn find(mentions: [Mention], declared: Set<Item>, listed: Set<Item>) -> List<Warning> {
  undeclared = mentions.filter(mention => not declared.has(mention.item))

  // What the script both leaves and tests is its own, such as a lock file.
  own = items_in(undeclared, :effect).intersection(items_in(undeclared, :condition))
  undeclared.filter_map(mention => {
    Mention { line, item, role } = mention
    problem = match role {
      :action => "isn't declared, so this never fires"
      _ if listed.has(item) or own.has(item) => return none
      :condition | :effect => "is neither declared nor on the machine"
    }

    Warning { line, message: "{syntax.item_text(item)} {problem}" }
  })
}

fn items_in(mentions: [Mention], role: Role) -> Set<Item> {
  Set.of(mentions.filter(mention => mention.role == role).map(mention => mention.item))
}
