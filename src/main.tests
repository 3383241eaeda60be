// These tests run the real main on a simulated machine.
import extra/term_ui as ui
import extra/tui
import server/scenarios {
  HostProcess, becomes_true, read_file, run_command, start_command, write_file,
}
import ./desks { ctrl_n, ctrl_r, ctrl_t, down, escape, left, list_keys, pick_key }
import ./helpers {
  Traffic, add, arrest, correct, demo_feed, feed_of, fire, port_shut, replacement, roads_shut,
  six_died, six_hurt, vale, withdraw_paragraph,
}
import ./piece { Piece }

fn with_desk(scene: fn()) {
  scenarios.run(main, autostart: false, () => {
    write_file("day.jsonl", demo_feed)
    scene()
  })
}

// The height of a terminal that has room for all of a story's fixes.
const tall = 60

fn frame(program: HostProcess) -> tui.Frame {
  var pane = tui.Pane.new(80, tall, 0)
  _ = pane.push(program.terminal_output().bytes)
  pane.frame(0)
}

fn screen(program: HostProcess) -> Text { frame(program).text() }

// Types the keys, and waits for the screen to show the text.
fn press(program: HostProcess, keys: Str, expected: Str) {
  program.type_text(keys)
  expect becomes_true(5s, () => screen(program).contains(expected))
}

fn start(arguments: Str = "day.jsonl") -> HostProcess {
  program = start_command(arguments, has_terminal: true)
  press(program, "", "Search:")
  program
}

test "the feed is loaded, and Ctrl-Q quits" with scenarios {
  with_desk(() => {
    program = start()
    press(program, "bank", "1 of 4 stories")
    program.type_text("\x11")
    expect program.wait_for_exit(1s) == 0
  })
}

test "Ctrl-C isn't a success" with scenarios {
  with_desk(() => {
    program = start()
    program.type_text("\x03")
    expect program.wait_for_exit(1s) == 130
  })
}

test "it says so if there's no feed or no terminal" with scenarios {
  with_desk(() => {
    no_feed = run_command("night.jsonl")
    expect no_feed.exit_code == 1 and no_feed.stderr.contains("can't read the feed")
    no_terminal = run_command("day.jsonl")
    expect no_terminal.exit_code == 1 and no_terminal.stderr.contains("can't use the terminal")
  })
}

test "two editors' bookmarks both outlast their programs" with scenarios {
  with_desk(() => {
    (first, second) = (start(), start())
    press(first, "fire\r\x1b[D\x1b[D", "version 4 of 6")
    press(second, "bank\r", "version 3 of 3")
    first.type_text("b")
    press(second, "b", "went to print")
    press(first, "", "went to print")
    first.signal(:kill)
    second.signal(:kill)

    third = start()
    press(third, "", "HARBOUR-FIRE  ★ MAIN version 4, 1 to fix")
    press(third, "", "CENTRAL-BANK  ★ MAIN version 3")
  })
}

test "each edition has its own bookmark, and the star names them all" with scenarios {
  with_desk(() => {
    (late, city) = (start("day.jsonl --edition Late"), start("day.jsonl --edition city"))
    press(late, "", "Wire  edition LATE")
    press(late, "fire\r\x1b[D\x1b[Db", "Version 4 went to print")
    press(city, "\t", "1 of 4 stories, printed only")
    press(city, "\rcx", "This story has no bookmark in CITY.")
    press(city, "\x1bb", "HARBOUR-FIRE  edition CITY  ★ CITY version 6, LATE version 4, 1 to fix")
    press(city, "x", "HARBOUR-FIRE  edition CITY  ★ LATE version 4, 1 to fix")
  })
}

test "it won't start with an edition whose name isn't allowed" with scenarios {
  with_desk(() => {
    result = run_command(`day.jsonl --edition "late city"`)
    expect result.exit_code == 2
    expect result.stderr.contains("--edition. An edition's name is 1 to 12 characters")
  })
}

// What the program saved for HARBOUR-FIRE's version 3, before there were editions.
const first_layout = `{"stories":{"HARBOUR-FIRE":{"version":3,"paragraphs":[`
  + `{"address":{"piece":1,"paragraph":1},"text":"Fire breaks out at Port Ansel grain terminal, two people hurt."},`
  + `{"address":{"piece":2,"paragraph":1},"text":"The fire began shortly before 5 a.m. in a conveyor tower on the east quay, the harbour authority said."},`
  + `{"address":{"piece":2,"paragraph":2},"text":"A night watchman has been arrested on suspicion of arson, a police source said."},`
  + `{"address":{"piece":2,"paragraph":3},"text":"Ferries to the outer islands are suspended until further notice."},`
  + `{"address":{"piece":4,"paragraph":1},"text":"About 60 firefighters are at the scene, and residents of the Old Town have been told to keep their windows shut."}]}}}`

test "bookmarks from before there were editions are in MAIN" with scenarios {
  with_desk(() => {
    write_file("bookmarks.json", first_layout)
    press(start("day.jsonl --edition web"), "\rb", "★ MAIN version 3, WEB version 6, 2 to fix")
    press(start(), "\rc", "Version 3 went to print. 2 paragraphs have changed since.")
  })
}

// What the program saved for two ticks, before a fix had heirs.
const ticks_without_heirs =
  `{"stet_version":2,"stories":{"FIRE":{"MAIN":{"mark":{"version":1,"paragraphs":[`
    + `{"address":{"piece":1,"paragraph":1},"text":"The fire began in a paint store on the quay. Police arrested John Vale."},`
    + `{"address":{"piece":1,"paragraph":2},"text":"Six were hurt."}]},"serial":1,"ticks":[`
    + `[0,{"outcome":"corrected","corrections":[],"wording":"The fire began in a paint store on the quay.","printed_label":{"held":3}}],`
    + `[1,{"outcome":"corrected","corrections":[{"address":{"piece":4,"paragraph":1},"text":"Two were hurt."}],"wording":"Two were hurt."}]`
    + `]}}},"last_serial":1}`

test "ticks from before split parts were followed still cover what they did" with scenarios {
  with_desk(() => {
    write_file("day.jsonl", feed_of("FIRE", [
      add(1, ["{fire} {vale}", six_hurt]),
      replacement(2, none, [fire, vale, six_hurt]),
      withdraw_paragraph(3, 2, 2),
      correct(4, 1, 2, "Two were hurt."),
    ]))
    write_file("bookmarks.json", ticks_without_heirs)
    program = start()
    press(program, ctrl_t, "0 open fixes")
    expect fixes(program) == ["Paragraph 1  DONE", "Paragraph 2  DONE"]
  })
}

// What the program saves for a tick on a split paragraph, which has a corrected and a withdrawn
// heir.
const tick_with_heirs =
  `{"stet_version":2,"stories":{"QUAY":{"MAIN":{"mark":{"version":1,"paragraphs":[`
    + `{"address":{"piece":1,"paragraph":1},"text":"Fire shut the port on Friday, the harbour authority said. Six people died. Police arrested John Vale."}`
    + `]},"serial":1,"ticks":[[0,{"outcome":"corrected",`
    + `"corrections":[{"address":{"piece":3,"paragraph":1},"text":"Nobody died."}],`
    + `"wording":"Fire shut the port on Friday, the harbour authority said.","printed_label":{"held":4},`
    + `"heirs":[{"text":"Nobody died.","is_current":true}],"withdrawals":[4]}]]}}},"last_serial":1}`

test "a tick on a fix with heirs is read and saved in the same layout as ever" with scenarios {
  with_desk(() => {
    write_file("day.jsonl", feed_of("QUAY", [
      add(1, ["{port_shut} {six_died} {vale}"]),
      replacement(2, none, [port_shut, six_died, vale]),
      correct(3, 2, 2, "Nobody died."),
      withdraw_paragraph(4, 2, 3),
    ]))
    write_file("bookmarks.json", tick_with_heirs)
    program = start()
    press(program, ctrl_t, "0 open fixes")
    expect screen(program).lines()[2..12].map(line => copy line.trim()) == [
      "QUAY  MAIN  Paragraph 1  DONE",
      "CORRECTED by piece 3",
      "WITHDRAWN by piece 4",
      "REWORDED by piece 2",
      "Old wording HELD: has text WITHDRAWN by piece 4",
      "printed {port_shut} Six people",
      "died. {vale}",
      "now {port_shut}",
      "now Nobody died.",
      "",
    ]

    press(program, " ", "1 open fix, 1 urgent")
    press(program, " ", "0 open fixes")
    expect read_file("bookmarks.json") == tick_with_heirs
  })
}

test "a bookmark that can't be saved isn't shown as saved" with scenarios {
  with_desk(() => {
    program = start("day.jsonl --bookmarks nowhere/marks.json")
    press(program, "\rb", "NOT SAVED")
    expect not screen(program).contains("★")
  })
}

test "a piece that arrives doesn't hide that a bookmark wasn't saved" with scenarios {
  with_desk(() => {
    program = start("day.jsonl --bookmarks nowhere/marks.json")
    press(program, "\rb", "NOT SAVED")
    write_file("day.jsonl", concat([
      demo_feed,
      `{"story":"HARBOUR-FIRE","number":7,"kind":"withdraw"}`,
    ]))
    press(program, "", "A new version has arrived.")
    expect screen(program).contains("NOT SAVED")
  })
}

test "it won't start on a bookmark file that holds something else" with scenarios {
  with_desk(() => {
    write_file("bookmarks.json", "shopping list")
    result = run_command("day.jsonl")
    expect result.exit_code == 1 and result.stderr.contains("can't read the bookmarks")
    expect read_file("bookmarks.json") == "shopping list"
  })
}

test "a piece that's added to the file appears, and so does a colleague's bookmark" with scenarios {
  with_desk(() => {
    (first, second) = (start(), start())
    press(second, "rail\rb", "went to print")
    press(first, "rail", "★ MAIN version 2  INCOMPLETE")
    write_file("day.jsonl", concat([
      demo_feed,
      `{"story":"RAIL-STRIKE","number":2,"kind":"withdraw"}`,
    ]))
    press(first, "", "★ MAIN version 2, 1 to fix")
    expect not screen(first).contains("INCOMPLETE") and not screen(first).contains("48-hour")
  })
}

test "the screen warns for as long as the feed can't be read" with scenarios {
  with_desk(() => {
    program = start()
    remove("day.jsonl")
    press(program, "", "MAY BE OUT OF DATE")
    press(program, "bank", "1 of 4 stories")
    expect screen(program).contains("MAY BE OUT OF DATE")
    write_file("day.jsonl", demo_feed)
    expect becomes_true(5s, () => not screen(program).contains("MAY BE OUT OF DATE"))
  })
}

test "a feed that loses its last line is shown as it was, with a warning, until that's back"
    with scenarios {
  with_desk(() => {
    (flash, withdrawal) = (add(1, [fire, arrest]), withdraw_paragraph(2, 1, 2))
    write_file("day.jsonl", feed_of("QUAY", [flash, withdrawal]))
    program = start()
    write_file("day.jsonl", feed_of("QUAY", [flash]))
    scenarios.wait(3s)
    press(program, "vale", "No story matches.")
    expect screen(program).contains("lost pieces")
    press(program, "\x1b", "1 of 1 story")
    press(program, "\r", "[Withdrawn by piece 2]")
    expect screen(program).contains("lost pieces") and screen(program).contains(fire)

    write_file("day.jsonl", feed_of("QUAY", [withdrawal, flash, add(3, ["The quay is shut."])]))
    press(program, "", "The quay is shut.")
    expect screen(program).contains(fire) and not screen(program).contains("Vale")
    expect not screen(program).contains("lost pieces")
  })
}

test "two desks with their own feeds tick at once, and a tick hides only what was seen"
    with scenarios {
  with_desk(() => {
    pieces = [
      add(1, [fire, six_hurt, arrest]),
      correct(2, 1, 2, "Two were hurt."),
      withdraw_paragraph(3, 1, 3),
    ]
    for name in ["day.jsonl", "copy.jsonl"] { write_file(name, feed_of("QUAY", pieces)) }
    (first, second) = (start(), start("copy.jsonl"))
    press(first, "\r{left}{left}b{ctrl_t}{down}", "2 open fixes")
    press(second, ctrl_t, "2 open fixes")
    first.type_text(" ")
    press(second, " ", "0 open fixes")
    press(first, "", "0 open fixes")
    expect screen(first).count("DONE") == 2 and screen(second).count("DONE") == 2

    write_file("copy.jsonl", feed_of("QUAY", pieces + [correct(4, 1, 2, "Three were hurt.")]))
    press(first, " ", "1 open fix")
    press(first, " ", "Paragraph 2  DONE")
    scenarios.wait(3s)
    press(second, "", "Paragraph 2  CHANGED AGAIN")
    expect screen(second).contains("1 open fix") and screen(first).contains("0 open fixes")

    first.signal(:kill)
    press(start(), "\rc", "Paragraph 3  DONE  WITHDRAWN")
  })
}

test "a tick that can't be saved isn't shown" with scenarios {
  with_desk(() => {
    write_file("bookmarks.json", first_layout)
    program = start()
    press(program, "{ctrl_t} ", "1 open fix")
    replace_with_folder("bookmarks.json")
    press(program, each(" ", "{down} "), "NOT SAVED")
    expect screen(program).contains("1 open fix") and screen(program).count("DONE") == 1
  })
}

test "an urgent fix keeps its bookmark before either has reached my screen" with scenarios {
  with_desk(() => {
    pieces = [add(1, [fire, arrest]), add(2, [six_hurt]), withdraw_paragraph(3, 1, 2)]
    write_file("day.jsonl", concat([demo_feed, feed_of("QUAY", pieces[..2])]))
    is_from_colleague = each(true, false)
    program = start()
    press(program, if is_from_colleague { "harbour\rb" } else { "vale\rb" }, "still stands")
    key = each("x", "b")
    if key == "b" { press(program, "\x1b{left}", "EARLIER VERSION") }

    if is_from_colleague {
      write_file("bookmarks.json", first_layout)
    } else {
      write_file("day.jsonl", concat([demo_feed, feed_of("QUAY", pieces)]))
    }

    before = read_file("bookmarks.json")
    press(program, key, "NOT SAVED: An urgent fix is open.")
    expect read_file("bookmarks.json") == before and screen(program).contains("to fix")
  })
}

// Removes a file or a folder.
fn remove(path: Str) {
  scenarios.main_host().edit_disk(disk => {
    _ = disk.files.swap_remove(path)
    _ = disk.folders.swap_remove(path)
  })
}

fn replace_with_folder(path: Str) {
  remove(path)
  scenarios.main_host().edit_disk(disk => disk.folders[path] = true)
}

test "the screen warns if a folder takes the feed's place" with scenarios {
  with_desk(() => {
    program = start()
    replace_with_folder("day.jsonl")
    press(program, "", "MAY BE OUT OF DATE")
  })
}

const no_bookmarks = `{"stories":{}}`

test "each file that can't be read has its own warning, until it's back" with scenarios {
  with_desk(() => {
    write_file("bookmarks.json", no_bookmarks)
    program = start()
    (feed, bookmarks) = (each("fine", "missing", "folder"), each("fine", "garbled", "folder"))
    if feed == "missing" { remove("day.jsonl") }
    if feed == "folder" { replace_with_folder("day.jsonl") }
    if bookmarks == "garbled" { write_file("bookmarks.json", "shopping list") }
    if bookmarks == "folder" { replace_with_folder("bookmarks.json") }
    scenarios.wait(3s)
    expect screen(program).contains("Can't read the feed") == (feed != "fine")
    expect screen(program).contains("Can't read the bookmarks") == (bookmarks != "fine")
    expect screen(program).contains("4 of 4 stories")

    remove("day.jsonl")
    remove("bookmarks.json")
    write_file("day.jsonl", demo_feed)
    write_file("bookmarks.json", no_bookmarks)
    expect becomes_true(5s, () => not screen(program).contains("Can't read"))
  })
}

// Adds a piece to FIRE.
fn send(sent: Piece) {
  write_file("day.jsonl", concat([read_file("day.jsonl") else "", feed_of("FIRE", [sent])]))
}

// Returns a desk that has printed FIRE's flash, and is showing the fix to its paragraph 2.
fn start_on_fix() -> HostProcess {
  write_file("day.jsonl", "")
  send(add(1, [fire, six_hurt, arrest]))
  send(correct(2, 1, 2, "Two were hurt."))
  program = start()
  press(program, "\r{left}b{ctrl_t}", "1 open fix, 1 urgent")
  program
}

// Returns the first line of each fix, without its story and edition.
fn fixes(program: HostProcess) -> List<Text> {
  screen(program).lines().filter_map(line => copy (try line.cut_text("FIRE  MAIN").1).trim())
}

fn is_selected(program: HostProcess, fix: Str) -> Bool {
  ui.highlighted_text(frame(program)).contains(fix)
}

fn expect_fixes(program: HostProcess, expected: [Text], heading: Str) {
  scenarios.wait(3s)
  expect fixes(program) == expected
  expect screen(program).contains(heading)
}

fn tap_space(program: HostProcess) {
  scenarios.set_disk_fault(:slow(each(5ms, 20ms, 60ms)))
  for at in 0..41 {
    program.type_text(" ")
    scenarios.wait(200ms + 1ms * (at * 97 % 301))
  }
}

fn hold_space(program: HostProcess, time: Duration) { hold_key(program, " ", time) }

fn hold_key(program: HostProcess, key: Str, time: Duration) {
  for _ in 0..time.ms() * 30 / 1000 {
    program.type_text(key)
    scenarios.wait(33ms)
  }
}

// Sends the pieces, and types the keys while the screen is paused to read them.
fn type_during_read(program: HostProcess, pieces: [Piece], keys: Str) {
  for sent in pieces { send(sent) }
  scenarios.set_disk_fault(:stalled("day.jsonl"))
  scenarios.wait(1.6s)
  program.type_text(keys)
  scenarios.set_disk_fault(:ok)
}

test "a withdrawal reaches the list of fixes after many ticks" with scenarios {
  with_desk(() => {
    program = start_on_fix()
    tap_space(program)
    send(withdraw_paragraph(3, 1, 3))
    expect_fixes(program, ["Paragraph 3", "Paragraph 2  DONE"], "1 open fix, 1 urgent")
    expect screen(program).contains("WITHDRAWN by piece 3") and is_selected(program, "Paragraph 2")
  })
}

test "a withdrawal reaches the list of fixes while Space is held, and isn't ticked" with scenarios {
  with_desk(() => {
    program = start_on_fix()
    scenarios.set_disk_fault(:slow(each(1ms, 10ms)))
    hold_space(program, 5s)
    send(withdraw_paragraph(3, 1, 3))
    hold_space(program, 3s)
    for _ in 0..7 {
      expect fixes(program)[0] == "Paragraph 3" and is_selected(program, "Paragraph 2")
      hold_space(program, 1s)
    }

    send(withdraw_paragraph(4, 1, 1))
    expect_fixes(program, ["Paragraph 1", "Paragraph 3", "Paragraph 2"], "3 open fixes, 3 urgent")
    expect screen(program).count("WITHDRAWN") == 2
  })
}

test "a withdrawal reaches the list of fixes while Spaces come faster than they're saved"
    with scenarios {
  with_desk(() => {
    program = start_on_fix()
    scenarios.set_disk_fault(:slow(each(50ms, 100ms, 200ms)))
    hold_space(program, 5s)
    send(withdraw_paragraph(3, 1, 3))
    hold_space(program, 3s)
    expect fixes(program)[0] == "Paragraph 3"

    // Every Space still counts, and none is for the new fix.
    program.type_text(" ")
    scenarios.wait(120s)
    expect_fixes(program, ["Paragraph 3", "Paragraph 2  DONE"], "1 open fix, 1 urgent")
  })
}

test "a colleague's save and a missing piece reach the list of fixes after many ticks"
    with scenarios {
  with_desk(() => {
    first = start_on_fix()
    tap_space(first)
    second = start()
    press(second, ctrl_t, "Paragraph 2  DONE")
    press(second, " ", "1 open fix")
    expect_fixes(first, ["Paragraph 2"], "1 open fix, 1 urgent")

    send(add(4, ["The quay is shut."]))
    for program in [first, second] {
      expect_fixes(program, ["Paragraph 2"], "1 story that may have more")
      expect screen(program).contains("FIRE  may have more  INCOMPLETE: missing piece 3")
    }
  })
}

test "the list of fixes goes on following after a Space that waited on a read" with scenarios {
  with_desk(() => {
    program = start_on_fix()
    type_during_read(program, [correct(3, 1, 2, "Three were hurt.")], " ")
    expect_fixes(program, ["Paragraph 2  CHANGED AGAIN"], "1 open fix, 1 urgent")
    expect screen(program).contains("now Three were hurt.")
    send(withdraw_paragraph(4, 1, 3))
    expect_fixes(program, ["Paragraph 3", "Paragraph 2  CHANGED AGAIN"], "2 open fixes, 2 urgent")
  })
}

type Gap = Int where 0 <= it <= 1000
type SyncTime = Int where 1 <= it <= 15

// What can happen while the list of fixes is open.
type Happening =
  | wait(ms: Gap)
  | key(pick: u8)
  | space_held
  | piece
  | slow_piece(pick: u8?)
  | colleague_ticks
  | colleague_prints

type Shift = List<Happening> where it.size <= 8

test "whatever happens, the list of fixes soon shows what a desk that's just started would" (
  traffic: Traffic,
  shift: Shift,
  sync_time: SyncTime,
) with scenarios {
  set_time_limit(120s)
  with_desk(() => {
    (mine, colleague) = (start_on_fix(), start("day.jsonl --edition late"))
    mine.resize(80, tall)
    scenarios.set_disk_fault(:slow(1ms * sync_time), optional: true)
    var unsent =
      helpers.arrivals(traffic)[1..].map(each => Piece { ..each, number: each.number + 1 })
    unsent.reverse()
    for happening in shift {
      match happening {
        :wait(ms) => scenarios.wait(1ms * ms)
        :key(pick) => mine.type_text(pick_key(list_keys, pick))
        :space_held => hold_space(mine, 1s)
        :piece => if unsent.pop() is some(sent) { send(sent) }
        :slow_piece(pick) => {
          keys = if pick is some(typed) { pick_key(list_keys, typed) } else { "" }
          if unsent.pop() is some(sent) { type_during_read(mine, [sent], keys) }
          scenarios.set_disk_fault(:slow(1ms * sync_time), optional: true)
        }
        :colleague_ticks => colleague.type_text("{ctrl_t} ")
        :colleague_prints => colleague.type_text("{escape.repeat(4)}\r{left}b")
      }
    }

    expect_up_to_date(mine)
    send(withdraw_paragraph(13, 1, 3))
    expect_up_to_date(mine)
  })
}

fn expect_up_to_date(program: HostProcess) {
  scenarios.wait(3s)
  shown = screen(program)
  fresh = start()
  fresh.resize(80, tall)
  press(fresh, ctrl_t, "may have more")
  expect shown == screen(fresh)
}

type Repeat = Int where 10 <= it <= 200
type LongSyncTime = Int where 1 <= it <= 400

test "whatever keys keep coming, and however slow the disk, a withdrawal shows in three seconds" (
  picks: [u8; 3],
  repeat: Repeat,
  sync_time: LongSyncTime,
  lead: Gap,
) with scenarios {
  set_time_limit(120s)
  with_desk(() => {
    program = start_on_fix()
    scenarios.set_disk_fault(:slow(1ms * sync_time), optional: true)
    sent_at = 5 * lead / repeat
    for at in 0..sent_at + 3000 / repeat {
      if at == sent_at { send(withdraw_paragraph(3, 1, 3)) }
      program.type_text(pick_key(list_keys, picks[at % 3]))
      scenarios.wait(1ms * repeat)
    }

    expect screen(program).contains("WITHDRAWN by piece 3")
  })
}

test "a Space that waited on a read ticks nothing new, even if it had to open the list first"
    with scenarios {
  with_desk(() => {
    program = start_on_fix()
    press(program, escape, "now Two were hurt.")
    type_during_read(program, [withdraw_paragraph(3, 1, 2)], "{ctrl_t} ")
    expect_fixes(program, ["Paragraph 2  CHANGED AGAIN"], "1 open fix, 1 urgent")
  })
}

const harbour_copy = """
  HARBOUR-FIRE, version 6 of 6

  Fire breaks out at Port Ansel grain terminal, five people hurt.

  The fire began shortly before 5 a.m. in a conveyor tower on the east quay, the harbour authority said.

  Ferries to the outer islands are suspended until further notice.

  About 60 firefighters are at the scene, and residents of the Old Town have been told to keep their windows shut.

  The fire was under control by 7:15 a.m., the fire service said. Its cause isn't yet known.

  """

const bank_copy = """
  CENTRAL-BANK, version 3 of 3

  The central bank held its main rate at 3.25 percent on Friday, and signalled no cut before summer.

  The crown rose half a percent after the decision.

  The board voted seven to two, with the minority favouring a cut.

  """

// Goes from a story's text to the list, and opens the first story that the search finds.
fn open_other(program: HostProcess, search: Str) {
  press(program, escape, "Search:")
  press(program, escape, "4 of 4 stories")
  press(program, "{search}\r", "s save as copy")
}

test "each copy replaces the last, unless there's nothing to save" with scenarios {
  with_desk(() => {
    program = start()
    press(program, "harbour\rs", "Saved 5 paragraphs to copy.txt")
    expect read_file("copy.txt") == harbour_copy
    expect read_file("bookmarks.json") is none and not screen(program).contains("★")

    open_other(program, "bank")
    expect not screen(program).contains("Saved")
    press(program, "s", "Saved 3 paragraphs to copy.txt")
    expect read_file("copy.txt") == bank_copy

    open_other(program, "resigns")
    press(program, "s", "NOT SAVED: There's nothing to save")
    expect read_file("copy.txt") == bank_copy and not screen(program).contains("Saved")
  })
}

test "a paragraph that was joined to a withdrawn one and split off again isn't saved"
    with scenarios {
  with_desk(() => {
    apart: List<Text> = ["{port_shut} {vale}", roads_shut]
    write_file("day.jsonl", feed_of("QUAY", [
      add(1, apart),
      replacement(2, none, [apart.join(" ")]),
      replacement(3, none, apart),
      withdraw_paragraph(4, 1, 1),
    ]))
    program = start()
    press(program, "\rs", "NOT SAVED: There's nothing to save")
    expect not screen(program).contains(roads_shut) and read_file("copy.txt") is none
  })
}

test "the copy is of the version that's shown, and I stay where I was" with scenarios {
  with_desk(() => {
    pieces = [add(1, ["The quay is shut."]), add(2, ["Ferries are diverted."])]
    write_file("day.jsonl", feed_of("QUAY", pieces))
    program = start()
    press(program, "\r{left}s", "Saved 1 paragraph to copy.txt")
    expect screen(program).contains("version 1 of 2")
    expect read_file("copy.txt")
      == "QUAY, version 1 of 2\nEARLIER VERSION, NOT CURRENT\n\nThe quay is shut.\n"

    press(program, "n{down}s", "Saved 2 paragraphs to copy.txt")
    expect is_selected(program, "Ferries are diverted.")
    expect read_file("copy.txt")
      == "QUAY, version 2 of 2\n\nThe quay is shut.\n\nFerries are diverted.\n"
  })
}

test "a long story is saved whole from a small screen, to the file that --copy names"
    with scenarios {
  with_desk(() => {
    lead = List.filled(50, "“Prices won’t fall,” Inés Marchetti said [in Zürich].").join(" ")
    paragraphs = [lead] + List.filled_by(39, at => "Point {at + 2}.")
    write_file("day.jsonl", feed_of("SPEECH", [add(1, paragraphs)]))
    program = start("day.jsonl --copy late.txt")
    program.resize(60, 20)
    press(program, "\rs", "Saved 40 paragraphs to late.txt")

    saved = read_file("late.txt") else ""
    lines = saved.lines()
    expect lines.size == 81 and lines[2] == lead and lines[80] == "Point 40."
    expect read_file("copy.txt") is none
  })
}

test "copy that can't be saved says why, and is saved once its folder is there" with scenarios {
  with_desk(() => {
    program = start("day.jsonl --copy nowhere/copy.txt")
    press(program, "harbour\rs", `NOT SAVED: "nowhere/copy.txt": no such file or folder`)
    expect screen(program).contains("version 6 of 6") and not screen(program).contains("Saved")

    scenarios.main_host().edit_disk(disk => disk.folders["nowhere"] = true)
    press(program, "s", "Saved 5 paragraphs to nowhere/copy.txt")
    expect read_file("nowhere/copy.txt") == harbour_copy
    expect not screen(program).contains("NOT SAVED")
  })
}

test "in the list of stories, s is part of the search" with scenarios {
  with_desk(() => {
    program = start()
    press(program, "strike", "Search: strike")
    expect screen(program).contains("1 of 4 stories") and screen(program).contains("RAIL-STRIKE")
    expect read_file("copy.txt") is none
  })
}

test "s saves nothing from the other screens" with scenarios {
  with_desk(() => {
    program = start()
    press(program, "harbour\r", "s save as copy")
    program.type_text(each("\r", "c", ctrl_t, ctrl_n, ctrl_r) + "s")
    scenarios.wait(1s)
    expect read_file("copy.txt") is none and not screen(program).contains("save as copy")
  })
}

test "the screen says what an earlier version's copy leaves out" with scenarios {
  with_desk(() => {
    program = start()
    press(program, "harbour\r{left}{left}s", "Saved 4 paragraphs to copy.txt")
    expect screen(program).contains("LEFT OUT: 1 paragraph since withdrawn or held")
    saved = read_file("copy.txt")
    expect saved is some(text) and text.contains("LEFT OUT") and not text.contains("watchman")

    open_other(program, "resigns")
    press(program, "{left}s", "NOT SAVED: There's nothing to save")
    expect read_file("copy.txt") == saved
  })
}

test "copy never replaces the feed" with scenarios {
  with_desk(() => {
    write_file("copy.txt", demo_feed)
    program = start(each("copy.txt", "day.jsonl --copy day.jsonl", "day.jsonl --copy ./day.jsonl"))
    press(program, "\rs", "NOT SAVED: The copy would replace the feed.")
    for name in ["day.jsonl", "copy.txt"] { expect read_file(name) == demo_feed.utf8_lossy() }
  })
}

test "copy never takes the place of the bookmarks, even before there are any" with scenarios {
  with_desk(() => {
    (option, name) = each(("--copy ./", "bookmarks.json"), ("--bookmarks ", "copy.txt"))
    if each(true, false) { write_file(name, first_layout) }
    before = read_file(name)
    program = start("day.jsonl {option}{name}")
    press(program, "\rs", "NOT SAVED: The copy would replace the bookmarks.")
    expect read_file(name) == before
  })
}

test "a full or failing disk leaves the earlier copy as it was" with scenarios {
  with_desk(() => {
    earlier = each(bank_copy, harbour_copy)
    write_file("copy.txt", earlier)
    program = start()
    scenarios.set_disk_fault(each(:full, :error))
    press(program, "harbour\rs", "NOT SAVED")
    expect read_file("copy.txt") == earlier and not screen(program).contains("Saved")

    scenarios.set_disk_fault(:ok)
    press(program, "s", "Saved 5 paragraphs")
    expect read_file("copy.txt") == harbour_copy
  })
}

test "if the disk fails once the new copy is in place, it isn't called NOT SAVED" with scenarios {
  with_desk(() => {
    write_file("copy.txt", bank_copy)
    program = start()
    scenarios.set_disk_fault(:error_after(1))
    program.type_text("harbour\rs")
    scenarios.wait(3s)
    expect read_file("copy.txt") == harbour_copy
    expect not screen(program).contains("NOT SAVED")
    expect screen(program).contains("Saved 5 paragraphs to copy.txt")
    expect screen(program).contains("may not survive a power cut")
  })
}

test "the copy is the version that I had, less what was withdrawn just before I pressed s"
    with scenarios {
  with_desk(() => {
    write_file("day.jsonl", feed_of("FIRE", [add(1, [fire, arrest])]))
    program = start()
    press(program, "\r", "version 1 of 1")
    unseen = [withdraw_paragraph(2, 1, 2), add(3, [six_hurt])]
    is_during_read = each(true, false)
    if is_during_read {
      type_during_read(program, unseen, "s")
    } else {
      for sent in unseen { send(sent) }
      program.type_text("s")
    }

    press(program, "", "Saved 1 paragraph to copy.txt")
    expect screen(program).contains("The copy is of version 1, from before this one arrived.")
    expect read_file("copy.txt")
      == "FIRE, version 1 of 3\nEARLIER VERSION, NOT CURRENT\n"
        + "LEFT OUT: 1 paragraph since withdrawn or held\n\n{fire}\n"

    press(program, "s", "Saved 2 paragraphs to copy.txt")
    expect read_file("copy.txt") == "FIRE, version 3 of 3\n\n{fire}\n\n{six_hurt}\n"
    expect not screen(program).contains("The copy is of")
  })
}

test "an s that waited on a read goes by the story and version that earlier keys chose"
    with scenarios {
  with_desk(() => {
    write_file("day.jsonl", concat([
      demo_feed,
      feed_of("FIRE", [add(1, [fire]), add(2, [arrest])]),
    ]))
    program = start()
    press(program, "vale\r", "version 2 of 2")
    (keys, heading) = each(
      ("{left}{left}s", "FIRE, version 1 of 3"),
      ("{escape}{escape}bank\rs", "CENTRAL-BANK, version 3 of 3"),
    )
    type_during_read(program, [add(3, [six_hurt])], keys)
    press(program, "", "Saved")
    expect read_file("copy.txt") is some(text) and text.starts_with("{heading}\n")
  })
}

test "s copes with a damaged line that has just left the feed" with scenarios {
  with_desk(() => {
    (flash, damaged) = (add(1, [fire]), Piece { number: 2, action: :unreadable })
    kept: List<Piece> = each([flash], [])
    write_file("day.jsonl", feed_of("FIRE", kept + [damaged]))
    program = start()
    press(program, "\r", "INCOMPLETE")
    write_file("day.jsonl", feed_of("FIRE", kept))
    if kept.is_empty() {
      press(program, "s", "NOT SAVED: There's nothing to save")
      expect read_file("copy.txt") is none
    } else {
      press(program, "s", "Saved 1 paragraph")
      expect read_file("copy.txt")
        == "FIRE, version 2 of 2\nINCOMPLETE: missing piece 2\n\n{fire}\n"
    }
  })
}

test "a withdrawal reaches the story and its copy while s comes faster than it's saved"
    with scenarios {
  with_desk(() => {
    write_file("day.jsonl", feed_of("FIRE", [add(1, [fire, arrest])]))
    program = start()
    press(program, "\r", "version 1 of 1")
    scenarios.set_disk_fault(:slow(each(50ms, 100ms, 200ms)))
    hold_key(program, "s", each(3s, 8s))
    send(withdraw_paragraph(2, 1, 2))
    hold_key(program, "s", 3s)
    expect screen(program).contains("[Withdrawn by piece 2]")
    expect read_file("copy.txt") is some(text) and not text.contains("Vale")
  })
}

test "b bookmarks the version that was shown, though a correction came while it waited"
    with scenarios {
  with_desk(() => {
    write_file("day.jsonl", feed_of("FIRE", [add(1, [six_hurt, arrest])]))
    program = start()
    press(program, "\r", "version 1 of 1")
    unseen = correct(2, 1, 1, "Two were hurt.")
    is_during_read = each(true, false)
    if is_during_read {
      type_during_read(program, [unseen], "b")
    } else {
      send(unseen)
      program.type_text("sb")
    }

    press(program, "", "went to print.")
    expect screen(program).contains("Version 1 went to print. 1 paragraph has changed since.")
    if not is_during_read {
      expect read_file("copy.txt") is some(text) and text.starts_with("FIRE, version 1 of 2\n")
    }

    press(program, ctrl_t, "1 open fix, 1 urgent")
    expect screen(program).contains("CORRECTED by piece 2")
  })
}
