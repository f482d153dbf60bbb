import ./drawing { Tree }
import ./helpers { parking_of }
import ./project { Project }
import ./samples { long_lot, spot }

test "the whole path is in view, even where it swings wide of all that's drawn" {
  drawn = Drawing {
    ..long_lot(60, spot(420, 30)),
    trees: [Tree { at: spot(310, 30), radius: 100 * 12 }],
  }

  editor = Editor(Project { draft: drawn })
  parking = parking_of(editor.history.plan.value)
  for point in parking.walkways[0].points {
    var canvas = aimed_canvas(160, 20, editor, 0), frame = Frame.new((160, 20))
    canvas.label(point, "X", footpath)
    canvas.copy_to(edit frame)
    expect frame.text().contains("X")
  }
}
