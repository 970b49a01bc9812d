// What a view makes of a quarrel. It's worked out once, and the whole chart is drawn from it.
import ./agreement { Opening }
import ./amounts { Split }
import ./quarrels { Item, Quarrel }
import ./scales { Scale }
import ./units { Unit }
import ./views { View }

pub data Tally {
  hanging: List<Item>,
  basket: List<Item>,
  hanging_totals: Split,  // for the totals under the bar, and the verdict without the basket
  whole_totals: Split,    // for the first verdict
  opening: Opening,
  scale: Scale,
  unit: Unit,
}

// The view has to have passed its `check`.
pub fn Tally.new(quarrel: Quarrel, view: View) -> Tally {
  claim result.hanging == view.hanging(quarrel) and result.basket == view.in_basket(quarrel)
  claim result.hanging_totals == quarrels.totals(view.hanging(quarrel))
  claim result.whole_totals == quarrels.totals(quarrel.items)
  claim result.opening == agreement.opening(result.whole_totals)
  claim is_honest(result.opening, quarrel)
  claim result.scale == scale_for(view.hanging(quarrel), view.pane) and result.unit == view.unit

  hanging = view.hanging(quarrel)

  // The shutters go by the whole quarrel, whatever is in the basket.
  whole_totals = quarrels.totals(quarrel.items)
  Tally {
    hanging_totals: quarrels.totals(hanging),
    whole_totals,
    opening: agreement.opening(whole_totals),
    scale: scale_for(hanging, view.pane),
    hanging,
    basket: view.in_basket(quarrel),
    unit: view.unit,
  }
}

// The shutters are only shut if no item has anything shared, and only wide open if all are ties.
pub spec fn is_honest(opening: Int, quarrel: Quarrel) -> Bool {
  (if opening == 0 { quarrel.items.all(item => item.left == 0 or item.right == 0) })
    and (if opening == agreement.wide_open { quarrel.items.all(item => item.left == item.right) })
}

// The one scale of the whole chart.
pub fn scale_for(hanging: [Item], pane: Scale?) -> Scale {
  claim if pane is some(asked) { result == asked }

  // Otherwise every figure fits, and some figure wouldn't on a finer round scale.
  claim if pane is none {
    (every item in hanging { max(item.left, item.right) <= 100 * result })
      and any item in hanging { scales.is_scale_for(result, max(item.left, item.right)) }
  }

  if pane is some(asked) { return asked }

  higher_figures = hanging.map(item => item.higher())
  scales.choose(higher_figures.max() else panic("the view was checked, so something hangs"))
}
