import ./bookmark_file { Bookmarks }
import ./desks {
  Desk, Key, ctrl_n, ctrl_r, ctrl_t, desk_with, down, escape, left, printed_desk, up,
}
import ./edition { Edition }
import ./feed { Feed }
import ./helpers {
  Move, Traffic, add, arrest, correct, feed_of, fire, port_shut, replacement, six_died, six_hurt,
  vale, withdraw_paragraph,
}

// Bookmarks the version that's so many before the newest, and returns to the whole list.
fn Desk.print(edit self, search: Str, steps_back: Size) {
  expect @press("{search}\r{left.repeat(steps_back)}b").contains("went to print.")
  _ = @press(escape.repeat(3))
}

// Returns a desk in LATE, once two editions have printed from the sample feed.
fn morning_desk() -> Desk {
  var desk = Desk.new(size: (80, 24))
  _ = desk.press("{ctrl_n}city\r")
  desk.print("harbour", 3)
  desk.print("bank", 1)
  desk.print("minister", 1)
  desk.print("rail", 0)
  _ = desk.press("{ctrl_n}late\r")
  desk.print("harbour", 2)
  desk
}

const morning_items: List<Text> = [
  "HARBOUR-FIRE  CITY  Paragraph 3",
  "HARBOUR-FIRE  LATE  Paragraph 3",
  "MINISTER-RESIGNS  CITY  Paragraph 1",
  "HARBOUR-FIRE  CITY  Paragraph 1",
  "CENTRAL-BANK  CITY  Paragraph 1",
  "CENTRAL-BANK  CITY  Paragraph 3",
  "RAIL-STRIKE  may have more  INCOMPLETE: missing piece 2",
]

test "the fixes of all stories and editions are listed, the gravest first, whatever the search" {
  var desk = morning_desk()
  list = desk.press("")
  expect list.contains("HARBOUR-FIRE  ★ CITY version 3, LATE version 4, 3 to fix")
  expect list.contains("3 printed stories to fix")

  screen = desk.press("crown{ctrl_t}")
  expect screen.contains("6 open fixes, 4 urgent, 1 story that may have more")
  expect screen.count("WITHDRAWN by piece 5") == 2 and screen.count("printed A night watchman") == 2
  expect screen.contains("CORRECTED by piece 3 at 06:24: Hospital updates the count")
  expect screen.contains("now Fire breaks out at Port Ansel grain terminal, five people hurt.")
  expect desk.items() == morning_items
}

test "with nothing printed, there's nothing to fix or to open" {
  var desk = Desk.new()
  expect desk.press("{ctrl_t}{down}\r \t").contains("0 open fixes, 0 urgent, 0 stories")
}

test "Enter opens a fix's story at its newest version, and Esc goes back the way that I came" {
  var desk = morning_desk()
  before = desk.press(each("", "crown", "minister\r{left}", "bank\rc", "\r\r"))
  fixes = desk.press("{ctrl_t}{down}{down}")
  story = desk.press("\r")
  expect story.contains("MINISTER-RESIGNS  edition LATE") and story.contains("version 2 of 2")
  expect desk.press(each(escape, ctrl_t)) == fixes
  expect desk.press(escape) == before
}

test "Ctrl-T works while an edition is asked for, and among the damaged lines" {
  var desk = morning_desk()
  expect desk.press(each(ctrl_n, ctrl_r) + ctrl_t).contains("6 open fixes")
}

test "the fixes follow the feed, and the selection stays on its fix" {
  var desk = morning_desk()
  _ = desk.press("bank\r{ctrl_t}{down.repeat(4)}")
  killed = `{"story":"CENTRAL-BANK","number":4,"kind":"withdraw","time":"2027-01-08T08:00:00Z"}`
  desk.append(killed)
  expect desk.press("").contains("7 open fixes, 7 urgent")
  expect desk.selection() == "CENTRAL-BANK  CITY  Paragraph 1"
  expect desk.items()[0] == "CENTRAL-BANK  CITY  Paragraph 1"

  // The story that was left open has kept up too.
  story = desk.press(escape)
  expect story.contains("version 4 of 4") and not story.contains("The crown rose")
}

test "a ticked fix keeps its place, and is no longer counted anywhere" {
  var desk = morning_desk()
  expect desk.press("{ctrl_t} {down}{down} ").contains("4 open fixes, 2 urgent")
  var expected = copy morning_items
  for at in [0, 2] { expected[at].add("  DONE") }
  expect desk.items() == expected

  list = desk.press(escape)
  expect list.contains("LATE version 4, 2 to fix") and list.contains("2 printed stories to fix")
  _ = desk.press("minister")
  expect desk.has_green_star()
  changes = desk.press("{ctrl_n}city\r\rc")
  expect changes.contains("Paragraph 1  DONE  WITHDRAWN") and not changes.contains("still stands")

  _ = desk.press("{ctrl_t}\t")
  expect desk.items() == expected.filter(line => not line.contains("DONE"))
  expect desk.press("\t{Key.home.bytes} ").contains("5 open fixes, 3 urgent")
}

test "while the done ones are hidden, a tick moves on to the next fix" {
  var desk = morning_desk()
  expect desk.press("{ctrl_t}\t" + " ".repeat(9)).contains("0 open fixes")
  expect desk.items() == morning_items[6..]
}

test "a tick outlasts a replacement that carries its wording, but not a further change" {
  var desk = printed_desk()
  _ = desk.receive([correct(2, 1, 2, "Two were hurt.")])
  _ = desk.press(" ")
  _ = desk.receive([replacement(3, none, [fire, "Two were hurt.", arrest, "The quay is shut."])])
  expect desk.items() == ["QUAY  MAIN  Paragraph 2  DONE"]

  corrected = desk.receive([correct(4, 1, 2, "Three were hurt.")])
  expect corrected.contains("1 open fix,") and corrected.contains("CHANGED AGAIN")
  expect corrected.contains("now Three were hurt.")
  expect desk.press(" ").contains("Paragraph 2  DONE")

  withdrawn = desk.receive([withdraw_paragraph(5, 1, 2)])
  expect withdrawn.contains("1 open fix,") and withdrawn.contains("CHANGED AGAIN")
  expect withdrawn.contains("WITHDRAWN by piece 5")
  expect desk.press("\rc").contains("Paragraph 2  CHANGED AGAIN")
}

test "a dropped paragraph's fix opens again, as urgent, when the paragraph is withdrawn" {
  var desk = printed_desk()
  dropped = desk.receive([replacement(2, none, [fire, six_hurt])])
  expect dropped.contains("1 open fix, 0 urgent") and dropped.contains("DROPPED by piece 2")
  _ = desk.press(" ")

  expect desk.receive([withdraw_paragraph(3, 1, 3)]).contains("1 open fix, 1 urgent, 1 story")
  expect desk.items() == ["QUAY  MAIN  Paragraph 3  CHANGED AGAIN", "QUAY  may have more  CHECK"]
  ticked = desk.press(" ")
  expect ticked.contains("0 open fixes") and ticked.contains("QUAY  may have more  CHECK")
  expect not desk.press(escape.repeat(2)).contains("to fix") and not desk.has_green_star()
}

test "a tick is refused if a colleague has meanwhile replaced or removed its bookmark" {
  var desk = printed_desk(), colleague = printed_desk()
  shorter = replacement(2, none, [fire, six_hurt])
  _ = desk.receive([shorter])
  _ = colleague.receive([shorter])
  _ = colleague.press(escape + each("b", "cx", "cx{left}b"))
  desk.saved = colleague.saved
  screen = desk.press(" ")
  expect screen.contains("has been replaced or removed") and not screen.contains("DONE")
  expect desk.saved == colleague.saved
}

test "a bookmark with an open urgent fix is neither replaced nor removed" {
  var desk = printed_desk()
  _ = desk.receive([withdraw_paragraph(2, 1, 3)])
  for keys in ["{escape}b", "cx"] {
    refused = desk.press(keys)
    expect refused.contains("Tick it off, or choose another edition.")
    expect refused.contains("★ MAIN version 1, 1 to fix")
  }

  again = desk.press("{escape}{left}b")
  expect again.contains("Version 1 went to print.") and again.contains("1 to fix")
  expect desk.press("{escape}n{ctrl_n}web\rb").contains("★ MAIN version 1, WEB version 2, 1 to fix")
  expect desk.press("x").contains("★ MAIN version 1, 1 to fix")

  _ = desk.press("{ctrl_t} {escape}{ctrl_n}main\r")
  expect desk.press("{left}b").contains("Paragraph 3  DONE")
  expect desk.press("{escape}nb").contains("Version 2 went to print. All of it still stands.")

  // A new bookmark has no ticks.
  expect desk.press("{escape}{left}b").contains("★ MAIN version 1, 1 to fix")
}

test "an open fix that isn't urgent doesn't keep its bookmark" {
  var desk = printed_desk()
  _ = desk.receive([replacement(2, none, [fire, six_hurt])])
  expect desk.press("{escape}b").contains("Version 2 went to print. All of it still stands.")
}

const two_died = "Two people died."

test "a fix stays urgent when the wire corrects it back, whether or not it was ticked" {
  var desk = printed_desk([two_died])
  _ = desk.receive([correct(2, 1, 1, six_died)])
  is_ticked = each(true, false)
  if is_ticked { _ = desk.press(" ") }
  back = desk.receive([correct(3, 1, 1, two_died)])
  expect back.contains("1 open fix, 1 urgent") and back.contains("CHANGED AGAIN") == is_ticked
  expect back.contains("CORRECTED by piece 2") and back.contains("CORRECTED by piece 3")
  expect back.contains("The printed wording is back.")
  expect desk.press(" ").contains("Paragraph 1  DONE")
  expect desk.press(" ").contains("1 open fix, 1 urgent")
}

test "a correction to the same words is no fix" {
  var desk = printed_desk([two_died])
  expect desk.receive([correct(2, 1, 1, two_died)]).contains("0 open fixes")
}

test "a correction to a printed sentence opens its fix, after a split has moved it" {
  var desk = printed_desk(["{port_shut} {six_died}"])
  split = desk.receive([replacement(2, none, [port_shut, six_died, "Roads are shut."])])
  expect split.contains("REWORDED by piece 2")
  _ = desk.press(" ")
  expect desk.receive([correct(3, 2, 3, "Roads are open.")]).contains("Paragraph 1  DONE")

  fixes = desk.receive([correct(4, 2, 2, "Nobody died.")])
  expect fixes.contains("1 open fix, 1 urgent, 0 stories") and fixes.contains("CHANGED AGAIN")
  expect fixes.contains("CORRECTED by piece 4") and fixes.contains("now Nobody died.")
  refused = desk.press("\rcx")
  expect refused.contains("NOT SAVED: An urgent fix is open.") and not refused.contains("CHECK")

  expect desk.press("{ctrl_t} ").contains("Paragraph 1  DONE")
  again = desk.receive([correct(5, 4, 1, "One person died.")])
  expect again.contains("CHANGED AGAIN") and again.contains("now One person died.")
}

test "a correction opens the fix of a paragraph that was dropped and restored" {
  var desk = printed_desk([port_shut, six_died])
  expect desk.receive([replacement(2, none, [port_shut])]).contains("DROPPED by piece 2")
  _ = desk.press(" ")
  _ = desk.receive([replacement(3, none, [port_shut, six_died])])
  expect not desk.press("").contains("Paragraph")

  fixes = desk.receive([correct(4, 3, 2, "Nobody died.")])
  expect fixes.contains("1 open fix, 1 urgent") and fixes.contains("Paragraph 2  CHANGED AGAIN")
  expect fixes.contains("CORRECTED by piece 4") and fixes.contains("now Nobody died.")
  expect not fixes.contains("DROPPED")
}

test "withdrawing a join opens the fixes of both its paragraphs, unless it names just one" {
  var desk = printed_desk([port_shut, vale])
  _ = desk.receive([replacement(2, none, ["{port_shut} {vale}"])])
  expect desk.press(" {down} ").contains("0 open fixes")
  names_join = each(true, false)
  fixes = desk.receive([withdraw_paragraph(3, if names_join { 2 } else { 1 }, 1)])
  expect fixes.contains(if names_join { "2 open fixes, 2 urgent" } else { "1 open fix, 1 urgent" })
  expect fixes.count("WITHDRAWN by piece 3") == if names_join { 2 } else { 1 }
  expect desk.items() == [
    "QUAY  MAIN  Paragraph 1  CHANGED AGAIN",
    "QUAY  MAIN  Paragraph 2  " + if names_join { "CHANGED AGAIN" } else { "DONE" },
  ]

  expect desk.press("\r{left}{left}").contains("version 1 of 3")
  expect desk.plain_copy().paragraphs == if names_join { [] } else { [vale] }
}

test "once a withdrawn join is sent again, only the half that moved keeps its fix" {
  var desk = printed_desk([port_shut, vale])
  _ = desk.receive([replacement(2, none, ["{port_shut} {vale}"])])
  _ = desk.receive([withdraw_paragraph(3, 2, 1)])
  fixes = desk.receive([replacement(4, none, [port_shut, vale])])
  expect fixes.contains("1 open fix, 1 urgent") and desk.items() == ["QUAY  MAIN  Paragraph 2"]
  expect fixes.contains("WITHDRAWN by piece 3") and fixes.contains("The printed wording is back.")
}

test "correcting half of a printed join by its first address gives CHECK, and no fix" {
  joined = [add(1, [port_shut, six_died]), replacement(2, none, ["{port_shut} {six_died}"])]
  var desk = desk_with(joined)
  _ = desk.press("\rb{ctrl_t}")
  fixes = desk.receive([correct(3, 1, 2, "Nobody died.")])
  expect fixes.contains("0 open fixes, 0 urgent, 1 story that may have more")
  expect desk.items() == ["QUAY  may have more  CHECK"]
}

fn long_text(prefix: Str, count: Size) -> Text {
  List.filled_by(count, index => "{prefix}{index}x").join(" ")
}

test "all of a fix can be read, however tall it is, on the way to the next" {
  count = each(80, 90, 100, 400)
  (printed, now) = (long_text("old", count), long_text("new", count + each(0, 10)))
  pieces = [add(1, [printed, fire]), correct(2, 1, 1, now), correct(3, 1, 2, "It's out.")]
  var desk = Desk.new(feed_of("QUAY", pieces), size: (80, 24))
  top = desk.press("\r{left}{left}b{ctrl_t}")

  (forward, back) = each((down, up), (Key.page_down.bytes, Key.page_up.bytes))
  var seen = copy top, presses = 0
  while desk.selection() == "QUAY  MAIN  Paragraph 1" {
    seen.add(desk.press(forward))
    presses += 1
  }

  expect "{printed} {now}".words().all(word => seen.contains(word))
  expect desk.press("").contains("now It's out.")
  expect desk.press(back.repeat(presses)) == top
}

test "a tall fix keeps its heading as it scrolls, and returns to its labels if it changes" {
  var desk = printed_desk()
  top = desk.receive([correct(2, 1, 2, long_text("new", 400))])
  expect top.contains("more lines") and desk.press("{down}{down}{up}{up}") == top
  ticked = desk.press("{down.repeat(99)} ")
  expect ticked.contains("Paragraph 2  DONE") and ticked.contains("new399x")
  changed = desk.receive([correct(3, 1, 2, long_text("newer", 400))])
  expect changed.contains("CHANGED AGAIN") and changed.contains("CORRECTED by piece 3")
}

test "a feed's control characters never reach the terminal from a fix" {
  var desk = printed_desk()
  screen = desk.receive([correct(2, 1, 2, "\x1b[2J\u{202e} ".repeat(40))])
  expect screen.count("[2J") == 40
  expect not screen.contains("\x1b") and not screen.contains("\u{202e}")
}

// A fix as an editor reads it, in the ticket's terms. `body` is its labels and wordings.
data OnScreen { edition: Text, paragraph: Int, mark: Text, body: List<Text> }

fn OnScreen.rank(self) -> Int {
  if @body.any(line => line.contains("WITHDRAWN") or line.contains("HELD")) { return 0 }
  if @body.any(line => line.contains("CORRECTED")) { 1 } else { 2 }
}

fn OnScreen.fate_and_wording(self) -> List<Text> {
  fates: List<Text> = ["WITHDRAWN", "HELD", "DROPPED", "NO LONGER"]
  labels = @body[..@body.find_where(line => line.starts_with("printed")) else panic("no wording")]
  fates.filter(fate => labels.any(line => line.starts_with(fate)))
    + @body.filter(line => line.starts_with("now ") or line.starts_with("became "))
}

fn OnScreen.has_news_since(self, seen: OnScreen) -> Bool {
  @fate_and_wording() != seen.fate_and_wording() or @body.any(line => {
    (line.contains("CORRECTED") or line.contains("WITHDRAWN")) and not seen.body.has(line)
  })
}

fn read_fixes(screen: Str) -> List<OnScreen> {
  screen.cut_text("─\n").1.map(rest => rest.split_text("\n\n").filter_map(block => {
    lines = block.lines().map(line => copy line.trim())
    [_, edition, "Paragraph", number, ..] = (try lines.first()).words().list() else return none
    mark = (try lines[0].cut_text("Paragraph {number}").1).trim()
    OnScreen { edition, paragraph: try number.to_int(), mark, body: lines[1..] }
  })) else panic("there's no heading")
}

type Paper = city | late
type Job = receive | receive_two | print(Paper, u8) | remove(Paper) | tick(u8) | tick_first

test "whatever is sent and pressed, the fixes are what the changes and my ticks call for" (
  traffic: Traffic,
  jobs: List<Job>,
) {
  set_time_limit(120s)
  check_jobs(traffic, jobs)
}

// Generated traffic seldom changes one paragraph twice, as these do.
const clashing: List<Move> = [
  :correct(1, 1, :elm),
  :correct(1, 2, :cedar),
  :replace(none, :ash, none),
  :replace(none, :fir, none),
  :replace(2, :oak, none),
  :add(:ash, none),
  :withdraw_paragraph(1, 1),
  :withdraw_piece(2),
]

test "the fixes are what they should be after any three pieces that act on each other" {
  set_time_limit(120s)
  check_jobs([(each(clashing), none), (each(clashing), none), (each(clashing), none)], [])
}

// Does the jobs, and then ticks the first fix after each of a few more pieces.
fn check_jobs(traffic: Traffic, jobs: [Job]) {
  lines = feed_of("TREES", helpers.arrivals(traffic)).replace("cedar", "cedar. ash")
  var desk = Desk.new(lines.cut('\n').0, size: (80, 200)), arrived = 1
  var ticks = Map<(Text, Int), OnScreen>()
  var fixes = read_fixes(desk.press("{ctrl_n}city\r\rb{escape}{ctrl_t}"))
  closing: List<Job> = List.filled_by(8, at => if at % 2 == 0 { :tick_first } else { :receive })
  for job in jobs.first_items(12) + closing {
    before = copy desk.saved
    var touched = ""
    match job {
      :receive | :receive_two => {
        arrived += if job is :receive { 1 } else { 2 }
        desk.state.set_feed(Feed.read(lines.lines().first_items(arrived).join("\n")))
      }
      :print(paper, _) | :remove(paper) => {
        keys = if job is :print(_, back) { left.repeat(Int(back) % 3) + "b" } else { "cx" }
        _ = desk.press("{escape.repeat(3)}{ctrl_n}{paper.name}\r\r{keys}{ctrl_t}")
        edition = desk.state.edition
        touched = edition
        if desk.saved.get("TREES", edition) != before.get("TREES", edition) {
          expect fixes.all(
            each => each.edition != edition or each.mark == "DONE" or each.rank() == 2
          )
          ticks.retain((place, _) => place.0 != edition)
        }
      }
      :tick(_) | :tick_first => {
        if fixes.is_empty() { continue }
        at = if job is :tick(pick) { Int(pick) % fixes.size } else { 0 }
        _ = desk.press("{Key.home.bytes}{down.repeat(at)} ")
        touched = fixes[at].edition
        place = (fixes[at].edition, fixes[at].paragraph)
        if fixes[at].mark == "DONE" {
          _ = ticks.swap_remove(place)
        } else {
          ticks[place] = fixes[at]
        }
      }
    }

    expect_others_alone(before, desk.saved, touched)
    screen = desk.press("")
    fixes = read_fixes(screen)
    expect_marks(screen, ticks)
  }

  desk.expect_same_as_changes(fixes)
}

const papers: List<Edition> = ["CITY", "LATE"]

fn expect_others_alone(before: Bookmarks, after: Bookmarks, touched: Str) {
  expect papers.all(
    name => name == touched or after.get("TREES", name) == before.get("TREES", name)
  )
}

fn expect_marks(screen: Str, ticks: Map<(Text, Int), OnScreen>) {
  fixes = read_fixes(screen)
  expect fixes.map(each => (each.rank(), each.edition, each.paragraph)).is_sorted()
  for shown in fixes {
    expect shown.mark == match ticks.get((shown.edition, shown.paragraph)) {
      none => ""
      some(seen) => if shown.has_news_since(seen) { "CHANGED AGAIN" } else { "DONE" }
    }
  }

  open = fixes.filter(each => each.mark != "DONE")
  expect screen.contains(" {open.size} open fix")
  expect screen.contains(" {open.count(each => each.rank() < 2)} urgent")
}

fn Desk.expect_same_as_changes(edit self, fixes: [OnScreen]) {
  for name in papers {
    changes = @press("{escape.repeat(3)}{ctrl_n}{name}\r\rc").words().list().join(" ")
    mine = fixes.filter(each => each.edition == name)
    expect changes.count("Paragraph ") == mine.size
    for shown in mine {
      whole = "Paragraph {shown.paragraph} {shown.mark} {shown.body.join(" ")}"
      expect changes.contains(whole.words().list().join(" "))
    }
  }
}
