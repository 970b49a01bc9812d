// The colored area that an item is due, for claims. It's worked out from the figures alone, and
// has to stay apart from `scales.measure` and the other code that it checks.
import ./amounts { Glass }
import ./quarrels { Item }
import ./scales { Scale }

// The panes of that glass which the item's figures call for.
pub spec fn panes_for(item: Item, scale: Scale, glass: Glass) -> Int {
  amount = match glass {
    :ruby => max(item.left - item.right, 0)
    :violet => min(item.left, item.right)
    :blue => max(item.right - item.left, 0)
  }

  (amount + scale / 2) / scale
}

pub spec fn panes_due(items: [Item], scale: Scale, glass: Glass) -> Int {
  items.sum(item => panes_for(item, scale, glass))
}
