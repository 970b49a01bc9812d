import sim
import tasks

// A stroke, a pane, a swatch and a label two columns wide.
fn sampler() -> Picture {
  var picture = Picture { width: 5 }
  row = picture.add_rows(1, :sky)
  picture.draw(0, row, "─", :scenery(:rope))
  picture.set_pane(1, row, :ruby, :rich)
  picture.set_swatch(2, row, :blue)
  picture.write(3, row, "洗", :scenery(:chalk))
  picture
}

type Tool = stroke | pane | swatch | label

fn draw_over(column: Int, tool: Tool) -> Mark {
  var picture = sampler()
  match tool {
    :stroke => picture.draw(column, 0, "╥", :scenery(:peg))
    :pane => picture.set_pane(column, 0, :violet, :deep)
    :swatch => picture.set_swatch(column, 0, :violet)
    :label => picture.write(column, 0, "a", :scenery(:chalk))
  }

  picture.rows[0][column].mark
}

test "only a stroke can be drawn over" {
  (column, tool) = (each(0..5), each(Tool.all))
  if column == 0 {
    expect draw_over(column, tool) != :stroke('─')
  } else {
    sim.allow_panics(1)
    expect tasks.isolated(() => draw_over(column, tool)) fails _
  }
}
