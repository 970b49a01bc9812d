// Puts the whole scene together.
part chart_proofs

import ./agreement
import ./amounts { Glass }
import ./areas { panes_due }
import ./courtyard
import ./houses { wall_width }
import ./mirrors
import ./pictures { Picture }
import ./quarrels { Item, Quarrel, are_swapped }
import ./ropes { Rope }
import ./scales { Scale }
import ./tallies { Tally, is_honest, scale_for }
import ./views { View }
import ./wash { Wash }

pub type Width = Int where 60 <= it <= 1000

// The picture has an odd width, so that it has a middle column. It's only wider than `asked_width`
// if very long amounts need that. The view has to have passed its `check`.
pub fn draw(quarrel: Quarrel, asked_width: Width, view: View = View {}) -> Picture {
  claim has_all_panes(result, view.hanging(quarrel), scale_for(view.hanging(quarrel), view.pane))
  claim before houses.draw(_, _, opening) { is_honest(opening, quarrel) }

  // Some choices have no symmetric answer, such as which way a tied sock points. So a quarrel is
  // always laid out with its names in sorted order, and then turned around if need be.
  if quarrel.left <= quarrel.right { return lay_out(quarrel, asked_width, view) }

  swapped = quarrel.swapped()
  proof swapping_exchanges_what_is_due(quarrel, swapped, view)
  mirrors.reflect(lay_out(swapped, asked_width, view))
}

// Each item's panes are in the picture twice: once on a line, and once in the bar.
spec fn has_all_panes(picture: Picture, hanging: [Item], scale: Scale) -> Bool {
  every glass: Glass { picture.panes(glass) == 2 * panes_due(hanging, scale, glass) }
}

fn lay_out(quarrel: Quarrel, asked_width: Width, view: View) -> Picture {
  claim has_all_panes(result, view.hanging(quarrel), scale_for(view.hanging(quarrel), view.pane))
  claim houses.draw called
  claim before houses.draw(_, _, opening) {
    opening == agreement.opening(quarrels.totals(quarrel.items))
  }

  claim courtyard.draw(quarrel: quarrel, tally: Tally(quarrel, view)) called

  tally = Tally(quarrel, view)
  width = chart_width(tally, asked_width)
  laundry = Wash(tally.hanging, tally.scale, tally.unit, Rope(width - 2 * wall_width))

  var picture = Picture { width }
  roof_row = houses.draw_sky(edit picture, quarrel)
  laundry.draw(edit picture)
  houses.draw(edit picture, roof_row, tally.opening)
  courtyard.draw(edit picture, quarrel, tally, laundry.panes())
  picture
}

fn chart_width(tally: Tally, asked_width: Width) -> Int {
  odd_width = asked_width - (1 - asked_width % 2)
  wash_width = ropes.min_width(tally.hanging, tally.unit) + 2 * wall_width
  max(odd_width, max(wash_width, courtyard.min_width(tally)))
}
