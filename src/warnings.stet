// The warning that some color is too small for a pane, and what to try instead.
import ./amounts { Amount }
import ./quarrels { Item }
import ./scales { Scale }

// Takes the hanging items. Returns none if every color of theirs has a pane.
pub fn warning(items: [Item], scale: Scale) -> Text? {
  count = items.count(item => scale > coarsest_scale(item))
  if count == 0 { return none }

  wording(count, advice(items))
}

fn wording(count: Int, advised: Scale?) -> Text {
  subject: Text = if count == 1 { "1 item has" } else { "{count} items have" }
  pane = advised else return "{subject} a color too small for a pane."
  "{subject} a color too small for a pane. Try --pane {amounts.format(pane)}."
}

// The most that a pane can be worth, if each color that the item has is to get one. Half a pane
// rounds up.
fn coarsest_scale(item: Item) -> Scale {
  min(coarsest_showing(min(item.left, item.right)), coarsest_showing(item.gap()))
}

fn coarsest_showing(amount: Amount) -> Scale {
  if amount == 0 { amounts.max_amount } else { min(2 * amount, amounts.max_amount) }
}

// Returns the largest round amount that --pane would accept and that would need no warning.
fn advice(items: [Item]) -> Scale? {
  pane = scales.round_down(try items.map(item => coarsest_scale(item)).min())
  if items.all(item => pane >= scales.finest(item.higher())) { pane } else { none }
}
