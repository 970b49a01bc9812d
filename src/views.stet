// How the neighbors have asked to see their quarrel.
import ./amounts
import ./quarrels { Item, Quarrel }
import ./scales { Scale }

// With no `pane`, the chart chooses what one is worth.
pub data View { pane: Scale? = none }

pub type Refusal = pane_too_small(highest: Item, fitting: Scale)

pub fn Refusal.message(self) -> Text {
  match self {
    :pane_too_small(highest, fitting) => {
      advice = "the smallest round amount that fits is --pane {amounts.format(fitting)}"
      "'{highest.label}' would be more than {scales.max_figure_panes} panes: {advice}"
    }
  }
}

// Fails if the view doesn't suit the quarrel.
pub fn View.check(self, quarrel: Quarrel) {
  if @pane is some(pane) { check_pane(pane, quarrel) }
}

fn check_pane(pane: Scale, hanging: Quarrel) {
  highest = hanging.items.max_by(item => item.higher()) else panic("a quarrel has an item")
  finest = scales.finest(highest.higher())
  if pane < finest {
    fail Refusal.pane_too_small(highest, scales.round_up(finest))
  }
}
