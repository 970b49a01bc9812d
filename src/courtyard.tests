import ./inputs

test "the bar is one block, with ruby on the left and blue on the right" (
  wash: List<(u8, u8, u8)>,
) {
  panes = bar(wash.map(((ruby, violet, blue)) => Panes { ruby, violet, blue }), 75)
  expect panes.map(pane => (pane.spot.column, pane.spot.row)).is_sorted()
  expect panes.map(pane => Int(pane.glass)).is_sorted()
  expect Set.of(panes.map(pane => pane.spot)).size == panes.size
  expect panes.all(pane => pane.spot.column < 75 and pane.spot.row * 75 < panes.size)
}

fn note_for(rows: Str, scale: Scale) -> Text {
  scale_note(inputs.parse(",Ann,Bob\n{rows}").items, scale, :unitless)
}

expect note_for("Cat,3,4.5", 500_000) == "One pane is worth 0.5."

expect note_for("Cat,3,4.5", 1_000_000)
  == "One pane is worth 1. Each color of a garment is rounded to whole panes."

test "the note keeps every period of the unit, and adds one only if there's none at its end" {
  (name, ending) =
    each(("hrs.", "hrs."), ("sq. ft", "sq. ft."), ("or so...", "or so..."), (".", "."))
  quarrel = inputs.parse(",Ann,Bob\nCat,3,4")
  expect scale_note(quarrel.items, 1_000_000, :other(name)) == "One pane is worth 1 {ending}"
}
