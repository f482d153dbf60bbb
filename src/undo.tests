// What undo and redo do to saved layouts, from the keyboard.
import random
import ./drawing { Drawing }
import ./project { Name, Project }
import ./samples { first_lot, single_aisle }
import ./screens { draft_after, onto_aisle, render, school, screen_after }
import ./view { App }

test "undoing a trial doesn't take away the layout that was saved from it" {
  var app = App(Project { draft: school() })
  _ = render(edit app, "{onto_aisle}]sAngled\ruu\x1bt")
  expect app.editor.project().layouts.has("Angled")
}

test "undo and redo pass over a save under a new name, and change only the drawing" {
  var app = App(Project.new())
  expect render(edit app, first_lot).contains(" 43 stalls")
  square = copy app.editor.draft()
  var angled = copy square
  angled.aisles[0].right = :deg75

  _ = render(edit app, "J]sAngled\ru")
  expect app.screen is :map and app.editor.draft() == square
  expect render(edit app, "c").contains(each("Angled", "75/90"))

  expect render(edit app, "csSquare\rU").lines()[0].ends_with(" Angled")
  expect app.screen is :map and app.editor.draft() == angled

  _ = render(edit app, "ut")
  expect app.editor.project().layouts == Map.of_pairs([("Angled", angled), ("Square", square)])
}

test "after an undo or a redo, the drawing goes by the name that it was last saved under" {
  keys = each(
    "sOak\rsFinal\rtsElm\ru",
    "sOak\rsFinal\rtsElm\rsAsh\rx",
    "sFinal\rsOak\rc\rtsElm\ru",
    "sOak\rtxsFinal\ruu",
    "sOak\rtxuusFinal\rUU",
    "sOak\rtsElm\rsFinal\rut",
  )
  expect screen_after(school(), keys).lines()[0].ends_with(" Final")
}

test "undoing a deletion asks first if the name has been used again" {
  var app = App(Project { draft: school() })
  expect render(edit app, "sOak\rcxctsOak\ruu").contains("│ Oak ")
  _ = render(edit app, "y")
  expect app.editor.project().layouts.values() == [school()]

  _ = render(edit app, "Uy")
  expect app.editor.project().layouts.values() == [draft_after(school(), "t")]
}

test "undo and redo ask before they lose a saved layout, and y goes ahead" {
  (keys, left) = each(("sOak\rtsOak\ru", 1), ("sOak\rcxcuU", 0))
  var app = App(Project { draft: school() })
  expect render(edit app, keys).contains("│ Oak ")
  before = copy app.editor.project()
  _ = render(edit app, "n")
  expect app.screen is :map and app.editor.project() == before

  _ = render(edit app, "{keys.last_bytes(1)}y")
  expect app.screen is :map and app.editor.project().layouts.values() == List.filled(left, school())
}

const layout_keys = [
  "lt", "sOak\r", "sElm\r", "u", "u", "U", "U", "c", "cx", "\r", "y", "n", "\x1b", "zlz", "cz",
  "z",
]

test "no key removes or changes a saved layout, unless a screen about it has named it" (seed: u16) {
  var rng = random.new(seed), app = App(Project { draft: single_aisle(18) })
  var screen = ""
  for _ in 0..30 {
    for key in layout_keys[rng.below(layout_keys.size)].chars {
      before = copy app
      shown = replace(edit screen, render(edit app, "{key}"))
      for name, layout in before.editor.project().layouts {
        if app.editor.project().layouts.get(name) != layout {
          expect before.screen is not :map and shown.contains(name)
        }
      }
    }
  }
}

test "saves under new names make no difference to what undo and redo do to the drawing" (
  seed: u16,
) {
  var rng = random.new(seed), plain = App(Project { draft: single_aisle(18) })
  var saving = copy plain, saved = Map<Name, Drawing>()
  for at in 0..20 {
    if rng.below(3) == 0 {
      _ = render(edit saving, "sTrial {at}\r")
      saved["Trial {at}"] = plain.editor.draft()
    }

    keys = ["lt", "u", "U"][rng.below(3)]
    _ = (render(edit plain, keys), render(edit saving, keys))
    expect saving.screen is :map and saving.editor.draft() == plain.editor.draft()
    expect saving.editor.project().layouts == saved
  }
}
