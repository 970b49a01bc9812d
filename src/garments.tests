const usual_room = 45

// Draws each pane as its color's initial.
fn sketch(garment: Garment) -> Text {
  var rows = List.filled(garment.height, List.filled(garment.width, "."))
  for pane in garment.panes { rows[pane.spot.row][pane.spot.column] = pane.glass.name[..1] }
  rows.map(row => row.join("")).join("\n")
}

test "a near miss is a violet shirt with one red cuff" {
  expect sketch(sew(Panes { ruby: 3, violet: 31 }, usual_room)) == """
    ..vvv.vvv..
    .rvvvvvvvv.
    rr.vvvvv.vv
    ...vvvvv...
    ...vvvvv...
    """
}

test "a sock has its color at the top" {
  expect sketch(sew(Panes { violet: 6, blue: 2 }, usual_room)) == """
    bb..
    vv..
    vvvv
    """
}

test "at every size, each pane has a spot of its own, and the garment is in one piece" {
  size = each(0..=full_size_garment_panes)
  garment = sew(each(Panes { violet: size }, Panes { ruby: size }), usual_room)
  expect sketch(garment).count("v") + sketch(garment).count("r") == size

  var joined = garment.panes.first_items(1).map(pane => pane.spot), next = 0
  while next < joined.size {
    from = joined[next]
    for pane in garment.panes {
      distance = (pane.spot.column - from.column).abs() + (pane.spot.row - from.row).abs()
      if distance == 1 { joined.push_unique(pane.spot) }
    }

    next += 1
  }

  expect joined.size == size
  expect size == 0 or joined.any(spot => spot.row == 0)
}

test "a sheet hangs lower at one corner, and has its color down one edge" {
  expect sketch(sew(Panes { violet: 61, blue: 8 }, usual_room)) == """
    vvvvvvvvvvvvvvb
    vvvvvvvvvvvvvvb
    vvvvvvvvvvvvvbb
    vvvvvvvvvvvvvbb
    ......vvvvvvvbb
    """
}

test "up to 24 panes make a sock, up to 67 a shirt, and more a sheet" {
  size = each(1..=full_size_garment_panes)
  top = sketch(sew(Panes { violet: size }, usual_room)).lines()[0].trim_chars(".")

  // Only a shirt has a gap at the top, for the neck.
  kind: Kind = if top.has('.') { :shirt } else if top.size <= 4 { :sock } else { :sheet }
  expect kind == if size <= 24 { :sock } else if size <= 67 { :shirt } else { :sheet }
}

test "a large sheet is wider, and still has its color down one edge" {
  expect sketch(sew(Panes { ruby: 9, violet: 96 }, usual_room)) == """
    rvvvvvvvvvvvvvvvv
    rvvvvvvvvvvvvvvvv
    rvvvvvvvvvvvvvvvv
    rvvvvvvvvvvvvvvvv
    rvvvvvvvvvvvvvvvv
    rrvvvvvvvvvvvvvvv
    rrv..............
    """
}

test "a large sheet has two to four times as many columns as rows, or else fills its room" {
  room = each(25, usual_room, 200)
  for size in 102..=2001 {
    sheet = sew(Panes { violet: size }, room)
    expect sheet.width <= min(room, 4 * sheet.height)
    expect sheet.width >= min(room, 2 * sheet.height)

    // Only the last row can be short.
    expect sheet.panes.count(pane => pane.spot.row < sheet.height - 1)
      == sheet.width * (sheet.height - 1)
  }
}
