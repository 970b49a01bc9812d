part of charts

// How two charts of one quarrel compare, and the lemmas about swapping that `draw` relies on.

pub proof fn swapping_mirrors_the_chart(quarrel: Quarrel, asked_width: Width, view: View) {
  claim if draw(quarrel, asked_width, view) returns chart {
    if draw(quarrel.swapped(), asked_width, view) returns swapped {
      swapped == mirrors.reflect(chart)
    }
  }

  prove quarrel.swapped().swapped() == quarrel

  mirrors.twice_is_the_original()
}

pub proof fn a_unit_changes_no_panes(quarrel: Quarrel, asked_width: Width, view: View) {
  claim if draw(quarrel, asked_width, view) returns chart {
    if draw(quarrel, asked_width, View { ..view, unit: :unitless }) returns plain {
      every glass: Glass { chart.panes(glass) == plain.panes(glass) }
    }
  }
}

// The swapped quarrel hangs on the same scale, with its ruby and blue exchanged.
proof fn swapping_exchanges_what_is_due(quarrel: Quarrel, swapped: Quarrel, view: View) {
  require are_swapped(quarrel.items, swapped.items)

  spec hanging = view.hanging(quarrel)
  spec turned = view.hanging(swapped)
  claim scale_for(turned, view.pane) == scale_for(hanging, view.pane)
  claim every scale: Scale { are_exchanged(hanging, turned, scale) }

  swapping_hangs_the_same_items(quarrel.items, swapped.items, view)
  prove every scale: Scale { are_exchanged(hanging, turned, scale) } by {
    swapping_exchanges_the_panes(hanging, turned, scale)
  }
}

spec fn are_exchanged(items: [Item], swapped: [Item], scale: Scale) -> Bool {
  panes_due(swapped, scale, :ruby) == panes_due(items, scale, :blue)
    and panes_due(swapped, scale, :violet) == panes_due(items, scale, :violet)
    and panes_due(swapped, scale, :blue) == panes_due(items, scale, :ruby)
}

proof fn swapping_hangs_the_same_items(items: [Item], swapped: [Item], view: View) {
  require are_swapped(items, swapped)
  claim are_swapped(
    items.filter(item => not view.basket.has(item.label)),
    swapped.filter(item => not view.basket.has(item.label)),
  )

  if items.size > 0 {
    swapping_hangs_the_same_items(items[..items.size - 1], swapped[..items.size - 1], view)
  }
}

proof fn swapping_exchanges_the_panes(items: [Item], swapped: [Item], scale: Scale) {
  require are_swapped(items, swapped)
  claim are_exchanged(items, swapped, scale)

  if items.size > 0 {
    swapping_exchanges_the_panes(items[..items.size - 1], swapped[..items.size - 1], scale)
  }
}
