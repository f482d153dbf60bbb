// These tests run the real main on a simulated machine.
import extra/tui
import ./samples { first_lot, long_lot, maple_school, with_compact }
import server/scenarios {
  HostProcess, becomes_true, read_file, run_command, set_disk_fault, start_command, wait,
  write_file,
}

fn with_program(scene: fn()) { scenarios.run(main, autostart: false, scene) }

fn screen(process: HostProcess) -> Text {
  var pane = tui.Pane.new(80, 24, 0)
  _ = pane.push(process.terminal_output().bytes)
  pane.frame(0).text()
}

// Waits up to 5 s for the screen to show what's `expected`. It looks often, so that a test can
// catch the screen ahead of the file.
fn press(process: HostProcess, keys: Str, expected: Str) {
  process.type_text(keys)
  for _ in 0..1000 {
    if screen(process).contains(expected) { break }
    wait(5ms)
  }

  expect screen(process).contains(expected)
}

fn start(arguments: Str = "lot.json") -> HostProcess {
  process = start_command(arguments, has_terminal: true)
  press(process, "", "stalls")
  process
}

test "q quits, and Ctrl-C isn't a success" with scenarios {
  with_program(() => {
    for (key, code) in [("q", 0), ("\x03", 130)] {
      process = start()
      process.type_text(key)
      expect process.wait_for_exit(5s) == code and read_file("lot.json") is none
    }
  })
}

test "a key that has nothing to act on says so, and makes no file" with scenarios {
  with_program(() => {
    process = start()
    for (key, notice) in [
      ("e", "Draw the boundary first."),
      ("\t", "Nothing is drawn yet."),
      ("v", "Draw the boundary first."),
      ("m", "There's nothing here to move."),
      ("x", "There's nothing here to remove."),
      (">", "Put the cursor on a tree first."),
      ("U", "There's nothing to redo."),
    ] {
      press(process, key, notice)
    }

    process.type_text("q")
    expect process.wait_for_exit(5s) == 0 and read_file("lot.json") is none
  })
}

test "a file that isn't a project is left alone" with scenarios {
  contents = each("lunch menu", `{"draft":{},"layouts":{"Narrow":{"sizes":{"standard_width":84}}}}`)
  with_program(() => {
    write_file("lot.json", contents)
    outcome = run_command("lot.json")
    expect outcome.exit_code == 1 and outcome.stderr.contains("can't open the project")
    expect read_file("lot.json") == contents
  })
}

test "it says so if there's no terminal" with scenarios {
  with_program(() => {
    expect run_command("lot.json").stderr.contains("can't use the terminal")
  })
}

// Draws a lot of 100 by 60 ft with one aisle.
const small_lot = "bLLKkkbjjjjjjaHH\r"

test "the work is there next time, however the program ended" with scenarios {
  ending = each("quit", "hang up", "kill")
  with_program(() => {
    process = start()
    press(process, small_lot, "22 stalls")
    match ending {
      "quit" => process.type_text("q")
      "hang up" => process.signal(:hup)
      else => {
        expect becomes_true(1s, () => read_file("lot.json") is not none)
        process.signal(:kill)
      }
    }

    expect process.wait_for_exit(5s) is not none
    expect screen(start()).contains("22 stalls")
  })
}

test "of two planners who change one file at once, one is told, and neither loses work"
    with scenarios {
  with_program(() => {
    (first, second) = (start(), start())
    first.type_text("t")
    second.type_text("d")
    expect becomes_true(5s, () => (screen(first) + screen(second)).contains("NOT SAVED"))
    first.type_text("q")
    second.type_text("q")
    expect [first.wait_for_exit(5s), second.wait_for_exit(5s)] is [some(0), some(1)]
      | [some(1), some(0)]

    both = ["lot.json", "rescued-lot.json"].filter_map(
      name => json.try_decode<Project>(try read_file(name))
    )
    expect both.any(one => one.draft.trees.size == 1)
      and both.any(one => one.draft.door is not none)
  })
}

test "work that can't be saved anywhere is printed" with scenarios {
  with_program(() => {
    process = start()
    for name in ["lot.json", "rescued-lot.json"] { write_file(name, "someone else's") }
    process.type_text("tq")
    expect process.wait_for_exit(5s) == 1 and process.stdout().contains(`"radius": 48`)
    expect read_file("rescued-lot.json") == "someone else's"
  })
}

test "a move that's unfinished when the program ends isn't saved" with scenarios {
  with_program(() => {
    process = start()
    press(process, "{small_lot}mKKK", " 1 stall (-21)")
    process.signal(:hup)
    expect process.wait_for_exit(5s) is not none
    expect screen(start()).contains("22 stalls")
  })
}

test "of two layouts that are the same, the one that was opened still names the sheet next time"
    with scenarios {
  with_program(() => {
    process = start()
    process.type_text("{small_lot}sOak\rsElm\rsAsh\rc\x1b[B\rq")
    expect process.wait_for_exit(5s) == 0
    press(start(), "p", "STRIPING SHEET: Elm")
  })
}

test "layouts that undo has passed over are in the file" with scenarios {
  with_program(() => {
    process = start()
    process.type_text("{small_lot}]sAngled\rusSquare\rUutq")
    expect process.wait_for_exit(5s) == 0
    saved = json.try_decode<Project>(read_file("lot.json") else "") else panic("it was saved")
    expect saved.draft.trees.size == 1
    expect saved.layouts.map(
      (name, drawn) => "{name} {drawn.aisles[0].right?.degrees else 0} {drawn.trees.size}"
    ) == ["Angled 75 0", "Square 90 0"]
  })
}

test "a saved layout can be compared and printed from the command line" with scenarios {
  with_program(() => {
    process = start()
    process.type_text("{small_lot}sFront\rpwq")
    expect process.wait_for_exit(5s) == 0
    expect read_file("crew-sheet.txt") == run_command("lot.json --print Front").stdout
    expect run_command("lot.json --compare").stdout.contains("Front       22")
    expect run_command("lot.json --print Back").exit_code == 1
    expect run_command("typo.json --compare").exit_code == 1
    expect run_command("lot.json --print Front --compare").exit_code == 2
  })
}

test "the example in README.md runs as shown" with scenarios {
  with_program(() => {
    process = start()
    press(process, first_lot, " 43 stalls")
    press(process, "sSquare\rJ]sAngled\rc", "Saved layouts")
    process.type_text("qq")
    expect process.wait_for_exit(5s) == 0
    expect run_command("lot.json --compare").stdout.lines() == [
      "Layout  Stalls  Accessible  Needed  Cut off  Angles  Compact  Standard size",
      `Square      43           2       2        0  90            0  9'0" by 18'0"`,
      `Angled      40           2       2        0  75/90         0  9'0" by 18'0"`,
    ]
    expect run_command("lot.json --print Square").stdout
      .starts_with("STRIPING SHEET: Square\n43 stalls: 41 standard and 2 accessible\n")
  })
}

test "the example's layouts keep their counts" with scenarios {
  with_program(() => {
    write_file("lot.json", maple_school)
    printed = run_command("lot.json --compare").stdout
    expect printed.lines().map(line => line.words().list().first_items(3).join(" "))
      == ["Layout Stalls Accessible", "Mixed 58 3", "Sixty 55 3", "Square 54 3"]
    for (name, total) in [("Mixed", 58), ("Sixty", 55), ("Square", 54)] {
      sheet = run_command("lot.json --print {name}").stdout
      expect sheet.starts_with("STRIPING SHEET: {name}\n{total} stalls: ")
      expect not sheet.contains("WARNING")
    }
  })
}

// The cells of each saved layout's line.
fn compared(text: Str) -> List<Text> {
  text.replace("│", "")
    .lines()
    .filter(line => line.contains(" by "))
    .map(line => line.words().list().join(" "))
}

test "each saved layout keeps its own sizes, and opening it brings them back" with scenarios {
  with_program(() => {
    write_file("lot.json", maple_school)
    first = start()
    first.type_text("c\x1b[B\x1b[B\rzhhhhhhzsNarrow\rq")
    expect first.wait_for_exit(5s) == 0

    second = start()
    press(second, "c", "Saved layouts")
    expect compared(screen(second)) == compared(run_command("lot.json --compare").stdout) == [
      `Mixed 58 3 3 0 45/90 0 9'0" by 18'0"`,
      `Narrow 57 3 3 0 90 0 8'6" by 18'0"`,
      `Sixty 55 3 3 0 60 0 9'0" by 18'0"`,
      `Square 54 3 3 0 90 0 9'0" by 18'0"`,
    ]
    press(second, "cz", `8'6" 8'0" to 10'0"`)
    press(second, "zc\x1b[B\x1b[B\x1b[B\rz", `9'0" 8'0" to 10'0"`)
  })
}

test "a resized copy stays when its sizes are undone, and can be printed" with scenarios {
  with_program(() => {
    write_file("lot.json", maple_school)
    process = start()
    press(process, "zhhhhhhzcz", "Saved Mixed resized: 62 stalls, where Mixed has 58.")
    press(process, "cuuuuuu", " 55 stalls")
    press(process, "z", `9'0" 8'0" to 10'0"`)
    press(process, "zc", "The drawing on the map has 55 stalls.")
    expect compared(screen(process))[0] == `Mixed resized 62 3 3 0 45/90 0 8'6" by 18'0"`
    process.type_text("cq")
    expect process.wait_for_exit(5s) == 0

    sheet = run_command(`lot.json --print "Mixed resized"`).stdout
    expect sheet.contains("62 stalls: 59 standard and 3 accessible")
    expect sheet.words().list().join(" ").contains(`Standard stall's width 8'6"`)
  })
}

fn in_file() -> Project {
  json.decode_saved<Project>(read_file("lot.json") else return Project())
}

test "a layout is in the file when the screen first says that it's saved" with scenarios {
  (keys, message, name) = each(
    ("{first_lot}sNew\r", "Saved as New", "New"),
    ("zhzcz", "Saved Mixed resized", "Mixed resized"),
  )
  with_program(() => {
    write_file("lot.json", maple_school)
    process = start()
    press(process, keys, message)
    shown = in_file()
    expect shown.layouts.has(name) and shown.draft != shown.layouts.get("Sixty")

    // It gets no more chances to save, as if the next key took for ever.
    process.type_text("c")
    process.signal(:kill)
    expect process.wait_for_exit(5s) is not none and in_file() == shown
  })
}

test "the screen doesn't say that a layout is saved until the disk takes it" with scenarios {
  (keys, message, name) = each(
    ("sNew\r", "Saved as New", "New"),
    ("sNew\rsNew\r", "Saved as New", "New"),
    ("zhzcz", "Saved Mixed resized", "Mixed resized"),
  )
  with_program(() => {
    write_file("lot.json", maple_school)
    process = start()
    set_disk_fault(:full)
    press(process, keys, "NOT SAVED")
    expect not process.terminal_output().contains(message) and not screen(process).contains(message)

    set_disk_fault(:ok)
    press(process, "", message)
    expect in_file().layouts.has(name) and not screen(process).contains("NOT SAVED")
  })
}

test "a save that only works after another key doesn't say that the layout is saved"
    with scenarios {
  with_program(() => {
    process = start("later/lot.json")
    press(process, "tsNew\r", "NOT SAVED")
    press(process, "l", `East 5'0"`)
    expect screen(process).contains("NOT SAVED") and read_file("later/lot.json") is none

    write_file("later/other.txt", "This makes the folder.")
    expect becomes_true(5s, () => not screen(process).contains("NOT SAVED"))
    saved = json.decode_saved<Project>(read_file("later/lot.json") else panic("it was saved"))
    expect saved.layouts.has("New") and not screen(process).contains("Saved as New")
    expect not process.terminal_output().contains("Saved as New")
    process.type_text("q")
    expect process.wait_for_exit(5s) == 0
  })
}

table Action   | keys: Str {
  plant        | "lt"
  resize       | "zlz"
  save         | "sOak\r"
  save_another | "sElm\r"
  copy_chosen  | "czyc"
  open_chosen  | "c\ry"
  delete       | "cxc"
  undo         | "uy"
  fill_disk    | ""
  free_disk    | ""
}

type Actions = List<Action> where it.size <= 10

// `model` gets the same keys as the program, and has no file.
test "whatever the keys, the file has all that they did, or else the screen says that it hasn't" (
  actions: Actions,
) with scenarios {
  with_program(() => {
    process = start()
    var model = App(Project()), keyboard = ui.Session.new((80, 24))
    for action in actions {
      if action is :fill_disk { set_disk_fault(:full, optional: true) }
      if action is :free_disk { set_disk_fault(:ok) }
      for key in action.keys.chars {
        keyboard.send_keys("{key}")
        _ = keyboard.render((edit provider) => with ui.View = edit provider {
          view.show(edit model, "sheet.txt")
        })

        process.type_text("{key}")
        wait(20ms)
        shown = screen(process)
        if shown.contains("NOT SAVED") {
          expect not shown.replace("Saved layouts", "").contains("Saved ")
        } else {
          expect in_file() == work_in(model.editor.history)
        }
      }
    }
  })
}

test "the printed comparison and sheet warn of too many compact stalls" with scenarios {
  with_program(() => {
    var work = Project { draft: with_compact(long_lot(58, aisle_at: 28), :left) }
    work.save_layout("Tight", work.draft)
    work.draft.sizes.compact_percent = 55
    work.save_layout("Allowed", work.draft)
    write_file("lot.json", json.encode(work))

    warning = "Too many compact stalls: 25 of 46, and 25% allows 11."
    printed = run_command("lot.json --compare").stdout
    expect compared(printed)[0] == `Tight 46 2 2 0 90 25 9'0" by 18'0"`
    expect printed.lines()[3..] == ["Tight: {warning}"]
    expect run_command("lot.json --print Tight").stdout.contains("WARNING: {warning}\n")
    expect not run_command("lot.json --print Allowed").stdout.contains("WARNING")
  })
}

test "deleting one of the example's layouts can be undone, and undoing a save over one asks"
    with scenarios {
  with_program(() => {
    write_file("lot.json", maple_school)
    process = start()
    press(process, "cx", "Deleted Mixed")
    press(process, "cuc", "│Mixed")
    press(process, "ctsMixed\ru", "Lose a saved layout?")
  })
}

test "the sheet never replaces the project" with scenarios {
  with_program(() => {
    write_file("lot.json", `{"draft":{}}`)
    press(start("lot.json --sheet lot.json"), "pw", "The sheet wasn't written")
    expect read_file("lot.json") == `{"draft":{}}`
  })
}

test "the sheet goes to the file that --sheet names, if that's missing or empty" with scenarios {
  is_missing = each(true, false)
  with_program(() => {
    write_file("lot.json", maple_school)
    if not is_missing { write_file("north.txt", "") }
    press(start("lot.json --sheet north.txt"), "pw", "The sheet is in north.txt.")
    expect read_file("north.txt") == run_command("lot.json --print Sixty").stdout
    expect read_file("crew-sheet.txt") is none
  })
}

test "the sheet isn't written anywhere if that file has something else" with scenarios {
  with_program(() => {
    write_file("lot.json", maple_school)
    write_file("north.txt", "lunch menu")
    press(start("lot.json --sheet north.txt"), "pw", "The sheet wasn't written")
    expect read_file("north.txt") == "lunch menu" and read_file("crew-sheet.txt") is none
  })
}
