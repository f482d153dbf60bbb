import ./project { Project }
import ./samples { long_lot }
import ./screens { draft_after, has_line, render, school, screen_after }
import ./sizes { Sizes }
import ./view { App }

test "each size starts as NOTES.md says, and goes by its step to each end of its range" {
  (row, line, step, below, above) = each(
    (0, `Standard stall's width 9'0" 8'0" to 10'0"`, 1, 12, 12),
    (1, `Standard stall's length 18'0" 16'0" to 20'0"`, 1, 24, 24),
    (2, `Compact stall's width 8'0" 7'6" to 9'0"`, 1, 6, 12),
    (3, `Compact stall's length 16'0" 15'0" to 18'0"`, 1, 12, 24),
    (4, `Aisle behind 90° 24'0" 20'0" to 30'0"`, 6, 8, 12),
    (5, `Aisle behind 75° 22'0" 18'0" to 30'0"`, 6, 8, 16),
    (6, `Aisle behind 60° 18'0" 14'0" to 30'0"`, 6, 8, 24),
    (7, `Aisle behind 45° 14'0" 11'0" to 30'0"`, 6, 6, 32),
    (8, `Aisle behind 30° 12'0" 11'0" to 30'0"`, 6, 2, 36),
    (9, `Narrowest two-way aisle 24'0" 20'0" to 30'0"`, 6, 8, 12),
    (10, `Narrowest one-way aisle 12'0" 11'0" to 30'0"`, 6, 2, 36),
    (11, "Most stalls that may be compact 25% 0% to 100%", 1, 25, 75),
  )
  var app = App(Project.new())
  expect has_line(render(edit app, "z{"j".repeat(row)}"), line)

  (key, count) = each(("h", -below), ("l", above))
  setting = sizes.Setting.all[row]
  expect not render(edit app, key.repeat(count.abs())).contains(each("has to be", "can't be"))
  refused = render(edit app, key)
  expect refused.contains("has to be from") or refused.contains("can't be")
  expect app.editor.draft().sizes.get(setting) == Sizes {}.get(setting) + count * step
}

test "the count follows a size, and undo takes back an inch" {
  var app = App(Project { draft: long_lot(60) })
  expect render(edit app, "z{"\x1b[D".repeat(6)}").contains(" 45 stalls")
  expect render(edit app, "\x1b[C".repeat(18)).contains(" 39 stalls")
  expect render(edit app, "{"-".repeat(12)}\x1b[B+").contains(" 0 stalls (-43)")
  expect render(edit app, each("u", "zu", "\x1bu", "qu", "uUu")).contains(" 43 stalls")
  expect app.editor.draft() == long_lot(60)
}

test "a size that's out of range is refused with the reason, and isn't a step for undo" {
  (first, keys, reason) = each(
    (Sizes { standard_width: 120 }, "l", `Standard stall's width has to be from 8'0" to 10'0".`),
    (Sizes { behind_90: 240 }, "jjjjh", `Aisle behind 90° has to be from 20'0" to 30'0".`),
    (Sizes { compact_width: 108 }, "jjl", "A compact stall can't be wider than a standard one."),
    (Sizes { standard_width: 102, compact_width: 102 }, "h", "can't be wider than a standard one."),
    (
      Sizes { standard_length: 204, compact_length: 204 },
      "jh",
      "can't be longer than a standard one.",
    ),
  )
  var app = App(Project { draft: long_lot(60, sizes: first) })
  expect render(edit app, "z{keys}").contains(reason)
  expect render(edit app, "u").contains("nothing to undo")
  expect app.editor.draft() == long_lot(60, sizes: first)
}

test "sizes outlast a new boundary" {
  expect draft_after(school(), "zhzbLLKb").sizes == Sizes { standard_width: 107 }
}

test "undo asks on the screen of sizes too, before it loses a saved layout" {
  expect screen_after(school(), "sOak\rtsOak\rzu").contains("Lose a saved layout?")
}
