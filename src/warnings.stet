// The warning that some color is too small for a pane, and what to try instead.
import ./amounts { Amount }
import ./areas { panes_for }
import ./quarrels { Item }
import ./scales { Scale }
import ./views { fits }

// True if the item has a color that's above zero, and the wash gives it no pane.
spec fn loses_color(item: Item, scale: Scale) -> Bool {
  (item.left > item.right and panes_for(item, scale, :ruby) == 0)
    or (min(item.left, item.right) > 0 and panes_for(item, scale, :violet) == 0)
    or (item.right > item.left and panes_for(item, scale, :blue) == 0)
}

spec fn is_good_advice(items: [Item], pane: Scale) -> Bool {
  scales.is_round(pane) and every item in items { fits(item, pane) and not loses_color(item, pane) }
}

// Takes the hanging items. Returns none if every color of theirs has a pane.
pub fn warning(items: [Item], scale: Scale) -> Text? {
  claim (result is none) == every item in items { not loses_color(item, scale) }
  claim if result is some(text) {
    text == wording(items.count(item => loses_color(item, scale)), advice(items))
  }

  proof colors_are_lost_above_the_coarsest_scale()
  count = items.count(item => scale > coarsest_scale(item))
  if count == 0 { return none }

  wording(count, advice(items))
}

fn wording(count: Int, advised: Scale?) -> Text {
  subject: Text = if count == 1 { "1 item has" } else { "{count} items have" }
  pane = advised else return "{subject} a color too small for a pane."
  "{subject} a color too small for a pane. Try --pane {amounts.format(pane)}."
}

// The most that a pane can be worth, if each color that the item has is to get one. Half a pane
// rounds up.
fn coarsest_scale(item: Item) -> Scale {
  min(coarsest_showing(min(item.left, item.right)), coarsest_showing(item.gap()))
}

proof fn colors_are_lost_above_the_coarsest_scale() {
  claim every item: Item {
    every scale: Scale { loses_color(item, scale) == (scale > coarsest_scale(item)) }
  }
}

fn coarsest_showing(amount: Amount) -> Scale {
  if amount == 0 { amounts.max_amount } else { min(2 * amount, amounts.max_amount) }
}

// Returns the largest round amount that --pane would accept and that would need no warning.
fn advice(items: [Item]) -> Scale? {
  claim if result is some(advised) { is_good_advice(items, advised) }
  claim every other: Scale {
    if items.size > 0 and is_good_advice(items, other) {
      result is some(advised) and other <= advised
    }
  }

  proof colors_are_lost_above_the_coarsest_scale()
  pane = scales.round_down(try items.map(item => coarsest_scale(item)).min())
  if items.all(item => pane >= scales.finest(item.higher())) { pane } else { none }
}
