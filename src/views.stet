// How the neighbors have asked to see their quarrel.
import ./amounts
import ./quarrels { Item, Quarrel }
import ./scales { Scale }
import ./units { Unit }

// With no `pane`, the chart chooses what one is worth. `basket` has the labels to take off the
// line.
pub data View { pane: Scale? = none, basket: Set<Text> = Set(), unit: Unit = :unitless }

pub fn View.hanging(self, quarrel: Quarrel) -> List<Item> {
  quarrel.items.filter(item => not @basket.has(item.label))
}

pub fn View.in_basket(self, quarrel: Quarrel) -> List<Item> {
  quarrel.items.filter(item => @basket.has(item.label))
}

// Each item either hangs or is listed, as often as the quarrel has it, and its label says which.
pub proof fn the_basket_hides_nothing(view: View, quarrel: Quarrel, item: Item) {
  spec given = quarrel.items.count(other => other == item)
  spec hung = view.hanging(quarrel).count(other => other == item)
  spec listed = view.in_basket(quarrel).count(other => other == item)
  claim hung + listed == given and if view.basket.has(item.label) { hung == 0 } else { listed == 0 }
}

pub type Refusal =
  | no_such_label(Text)
  | nothing_hanging
  | pane_too_small(highest: Item, fitting: Scale)

pub fn Refusal.message(self) -> Text {
  match self {
    :no_such_label(label) => "there's no item labeled '{label}' to put in the basket"
    :nothing_hanging => "the basket would take every item: leave at least one hanging"
    :pane_too_small(highest, fitting) => {
      advice = "the smallest round amount that fits is --pane {amounts.format(fitting)}"
      "'{highest.label}' would be more than {scales.max_figure_panes} panes: {advice}"
    }
  }
}

// Fails if the view doesn't suit the quarrel.
pub fn View.check(self, quarrel: Quarrel) {
  claim succeeds
    == ((every label in @basket {
      any item in quarrel.items { item.label == label }
    })
      and (any item in quarrel.items { not @basket.has(item.label) })
      and every item in quarrel.items {
        if @pane is some(pane) and not @basket.has(item.label) { fits(item, pane) }
      })

  taken = @in_basket(quarrel)
  matched = Set.of(taken.map(item => item.label))
  for label in @basket {
    if not matched.has(label) { fail Refusal.no_such_label(label) }
  }

  if taken.size == quarrel.items.size { fail Refusal.nothing_hanging }
  if @pane is some(pane) { check_pane(pane, @hanging(quarrel)) }
}

// True if --pane may be that, with the item hanging.
pub spec fn fits(item: Item, pane: Int) -> Bool { max(item.left, item.right) <= 2000 * pane }

fn check_pane(pane: Scale, hanging: [Item]) {
  claim succeeds == every item in hanging { fits(item, pane) }

  highest = hanging.max_by(item => item.higher()) else panic("something hangs")
  finest = scales.finest(highest.higher())
  if pane < finest {
    fail Refusal.pane_too_small(highest, scales.round_up(finest))
  }
}
