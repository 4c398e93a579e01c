import ./helpers { keys_of, sequence_of }
import ./playing { Player, backspace, ctrl_h, delete, down, escape, marks_on, rows_of, up }

fn numbers(player: Player) -> List<Int> { player.app.notebook.theories().map(each => each.number) }

test "the notebook lists each theory with its counts, and what rules it out" {
  var player = Player.with_three_theories()
  expect rows_of(player.press("o")) == [
    "1 trade, no jump, horse, no goose, lock",
    "24 of 24 crashed 0 of 48 clean fits",
    "2 trade, no dive, horse, no goose, lock",
    "24 of 24 crashed 0 of 48 clean fits",
    "3 trade, no jump, horse",
    "24 of 24 crashed 16 of 48 clean ruled out by #01",
  ]
}

test "a test run counts for the theories, and against them" {
  var player = Player.with_three_theories()
  rows = rows_of(player.press("rxtdhl\r{escape}o"))
  expect rows[1] == "25 of 25 crashed 0 of 48 clean fits"
  expect rows[3] == "24 of 25 crashed 0 of 48 clean ruled out by #73"
  expect rows[5].ends_with("ruled out by #01")
  expect player.app.filter.steps() == sequence_of("tJh")
}

test "a rebuttal rules a theory out too" {
  var player = Player.with_three_theories()
  expect rows_of(player.press("2!\r{escape}o"))[3].ends_with("ruled out by #73")
}

test "w does nothing on a theory that fits" {
  var player = Player.with_three_theories()
  expect player.press("o") == player.press("w")
}

test "w opens the session that rules a theory out, and Esc comes back to that theory" {
  var player = Player.with_three_theories()
  list = player.frame_after("xo{down}{down}").runs()
  page = player.press("w")
  expect page.contains("Session #01") and marks_on(page) == ["3: 1 of 2", "5: 2 of 2"]
  expect page.contains("Theory 3 is ruled out. This session has its steps, yet it ran clean.")
  expect player.frame_after(escape).runs() == list
  expect player.press("{up}\r").contains("no dive   horse")
}

test "w shows where the theory failed, whatever the filter is" {
  var player = Player.with_three_theories()
  page = player.press("rxtdhl\r{escape}o{down}w")
  expect page.contains("Session #73") and marks_on(page) == ["1: 1 of 3", "2: spoils step 2"]
  expect page.contains("lacks its steps, yet it crashed")
  expect page.contains("The dive on line 2 spoiled step 2.")
  expect player.app.filter.steps() == sequence_of("tJh")
}

test "Esc leaves the board as it was" {
  var player = Player.with_three_theories()
  board = player.frame_after("\t{down}{down}").runs()
  expect player.frame_after("o{down}gk{escape}").runs() == board
}

test "Enter loads the chosen theory, and returns to the board" {
  var player = Player.with_three_theories()
  expect player.press("o{down}{down}{down}{up}\r").contains("no dive   horse   no goose   lock ┃")
  expect player.app.screen is :board
  expect player.press("o\r").contains("no jump   horse   no goose   lock ┃")
}

test "discarding a theory frees its number, and the others keep theirs" {
  var player = Player.with_three_theories()
  rows = rows_of(player.press("o{down}" + each(backspace, delete, ctrl_h)))
  expect numbers(player) == [1, 3] and rows[2] == "3 trade, no jump, horse"
  expect player.press(escape) == player.press("2")
  expect player.press("xbk").contains("Kept as theory 2.")
  expect player.press("xckxdkxfkxgkxhkxjk").contains("Kept as theory 9.")
  expect player.press("xlk").contains("is full")
    and player.press("xtJhk").contains("from theory 3.")
  expect player.press("").contains("●●●●  ★★★")
}

test "discarding the last theory chooses the one before it" {
  var player = Player.with_three_theories()
  _ = player.press("o{down}{down}{delete}{delete}")
  expect numbers(player) == [1]
}

test "an empty notebook explains k, and has nothing to choose, load or discard" {
  var player = Player.new()
  empty = player.press(each("o", "hko{delete}"))
  expect empty.contains("press k to keep the filter as a theory")
  expect player.press("{down}w\r{delete}{backspace}") == empty
  expect player.press(escape).contains("Filter")
}

test "nine theories of the eight widest pieces fit, with the keys in view" {
  var player = Player.new()
  for key in "bcdfghjlt".chars { _ = player.press("xpPGHpPG{key}k") }
  _ = player.press("o{delete}{escape}xpPGHpPGpk")
  screen = player.press("o")
  expect rows_of(screen).size == 18 and not screen.contains("…")
  expect screen.contains(
    "1 potion, no potion, no goose, no horse, potion, no potion, no goose, potion"
  )
  expect screen.contains("Enter load") and screen.contains("Esc back")
}

test "a theory that's cut short in the notebook still loads whole" {
  var player = Player.new(:senior, 8131)
  rows = rows_of(player.press("tCDJThGHLTPlkxo"))
  expect rows[0].ends_with("no goose, no horse, no…")
  expect rows[1] == "18 of 24 crashed 0 of 48 clean ruled out by #11"
  expect player.press("\rr").contains("Filter   CRASH tCDJThGHLTPl ")
}

test "a closed case's notebook calls each theory right or wrong, even one that fits" {
  var player = Player.with_three_theories()
  expect player.press(each("n\r", "1!\r")).contains("o notebook")
  rows = rows_of(player.press("o"))
  expect rows[1].ends_with("fits right") and rows[3].ends_with("fits wrong")
  expect rows[5].ends_with("ruled out by #01 wrong")
}

test "a theory is right however it's spelled" {
  var player = Player.new(:senior, 8131)
  expect rows_of(player.press("tTJhGLlkn\ro"))[1].ends_with("fits right")
}

test "a closed case's theories can be read, but not loaded or discarded" {
  var player = Player.with_three_theories()
  debrief = player.frame_after("n\r{down}").runs()
  list = player.press("o")
  expect not list.contains("load") and not list.contains("discard")
  expect player.press(each("\r", delete, backspace, ctrl_h, "1", "k")) == list
  expect player.press("{down}{down}w").contains("Session #01") and player.press(escape) == list
  expect player.frame_after(escape).runs() == debrief
  expect player.app.filter.steps() == sequence_of("tJh")
}

test "the next case starts with an empty notebook" {
  var player = Player.with_three_theories()
  expect player.press(each("n\r", "1!\r") + "no").contains("The notebook is empty")
}

const nothing = "There's nothing to bring back."

// Each theory's number and keys, as in "1 tJhGl".
fn kept(player: Player) -> List<Text> {
  player.app.notebook.theories().map(each => "{each.number} {keys_of(each.steps)}")
}

const the_three: List<Text> = ["1 tJhGl", "2 tDhGl", "3 tJh"]

test "u brings back the discarded theory, and chooses its row" {
  var player = Player.with_three_theories()
  before = rows_of(player.press("o"))
  expect rows_of(player.press("{down}{backspace}" + each("", up) + "u"))
    == before + ["Theory 2 is back."]
  expect player.app.visit().theory_row == 1
  expect player.press("\r").contains("Filter") and player.app.filter.steps() == sequence_of("tDhGl")
}

test "u undoes each discard in turn, from an empty notebook" {
  var player = Player.with_three_theories()
  rows = rows_of(player.press("o"))
  expect player.press("{down}{down}{backspace}{up}{backspace}{backspace}").contains("is empty")
  expect rows_of(player.press("u")) == rows[2..4] + ["Theory 2 is back."]
  expect rows_of(player.press("u")) == rows[..4] + ["Theory 1 is back."]
  expect rows_of(player.press("u")) == rows + ["Theory 3 is back."]
  expect rows_of(player.press("u")) == rows + [nothing] and player.app.visit().theory_row == 2
  expect rows_of(player.press(down)) == rows
  expect kept(player) == the_three
}

test "a theory is gone until it's back, and then counts the sessions that it missed" {
  var player = Player.with_three_theories()
  board = player.frame_after("o{down}{backspace}{escape}").runs()
  expect player.frame_after("2").runs() == board and player.frame_after("u").runs() == board
  expect not player.press("rxtdhl").contains("Theory 2")
  page = player.press("\r")
  expect page.contains("Session #73") and page.contains("CRASH") and not page.contains("rules out")

  rows = rows_of(player.press("{escape}ou"))
  expect rows[2].starts_with("2 ") and rows[3] == "24 of 25 crashed 0 of 48 clean ruled out by #73"
  page_of_two = player.press("w")
  expect page_of_two.contains("Session #73") and page_of_two.contains("●●●○  ★★★")
  expect player.app.filter.steps() == sequence_of("tJh")
}

test "a theory comes back once for each discard, and the lab lists it again" {
  var player = Player.with_three_theories()
  expect player.press("o{backspace}u{backspace}uu").contains(nothing) and kept(player) == the_three
  lab = player.press("{escape}rxtjhl")
  expect lab.contains("Theory 1 clean tJhGl") and lab.contains("Theory 2 CRASH tDhGl")
}

test "nine theories fit with the answer to u and the keys" {
  var player = Player.with_three_theories()
  screen = player.press("xbkxckxdkxfkxgkxhko{down.repeat(8)}{backspace}u")
  rows = rows_of(screen)
  expect rows.size == 19 and rows[0].starts_with("1 trade") and not screen.contains("…")
  expect rows[16..]
    == ["9 horse", "24 of 24 crashed 38 of 48 clean ruled out by #01", "Theory 9 is back."]
  expect screen.contains(
    "↑↓ choose  w why ruled out  Enter load  Bksp Del discard  u undo  Esc back"
  )
}

test "nothing comes back once the case is closed, or in the next one" {
  var player = Player.with_three_theories()
  list = player.press("o{down}{backspace}{escape}" + each("n\r", "1!\r") + "o")
  expect list.contains(" ↑↓ choose  w why ruled out  Esc back") and not list.contains(" u ")
  expect player.press("u") == list and numbers(player) == [1, 3]
  expect player.press("{escape}nou").contains(nothing) and numbers(player).is_empty()
}

test "u does nothing on the other screens" {
  var player = Player.with_three_theories()
  way = each("", "?", "r", "\r", "!", "!\r", "n", "q", "o{down}w", "n\r", "n\r\r")
  screen = player.frame_after("o{backspace}{escape}{way}").runs()
  expect player.frame_after("u").runs() == screen and numbers(player) == [2, 3]
}

test "the answer to u shows until the next key, whichever that is" {
  var player = Player.with_three_theories()
  expect player.press("o{down}{down}{backspace}u").contains("Theory 3 is back.")
  expect player.press("").contains("Theory 3 is back.")
  after = player.press(each("z", up, backspace, "w{escape}", "{escape}o", "\ro"))
  expect after.contains("Notebook") and not after.contains("is back")
}

test "keys that arrive together discard and bring back what they do one at a time" {
  var steady = Player.with_three_theories(), hasty = Player.with_three_theories()
  keys = ["o", backspace, backspace, "u", down, backspace, "u", "u", each("u", down, backspace)]
  for key in keys { _ = steady.press(key) }
  expect hasty.frame_after(keys.join("")).runs() == steady.frame_after("").runs()
}

test "the arrows choose again once a theory is back in an empty notebook" {
  var player = Player.with_three_theories()
  _ = player.press("o{backspace.repeat(9)}uu{down}")
  expect player.app.visit().theory_row == 1
  _ = player.press("\r")
  expect numbers(player) == [2, 3] and player.app.filter.steps() == sequence_of("tJh")
}

test "a theory whose number was taken comes back under another, and the newer one stays" {
  var player = Player.with_three_theories()
  expect player.press("o{down}{backspace}{escape}xbk").contains("Kept as theory 2.")
  expect player.press("ou").contains("Theory 4 is back. It was theory 2, but that number is taken.")
  expect kept(player) == ["1 tJhGl", "2 b", "3 tJh", "4 tDhGl"]
    and player.app.visit().theory_row == 3
  expect player.press("u").contains(nothing)
}

test "a theory that gives way leaves the other discards their numbers" {
  var player = Player.with_three_theories()
  _ = player.press("o{down}{down}{backspace.repeat(3)}{escape}xbkouuu")
  expect kept(player) == ["1 b", "2 tDhGl", "3 tJh", "4 tJhGl"]
}

test "the last free number goes to the latest discard, and then the notebook is full" {
  var player = Player.with_nine_rivals()
  expect player.press("o{down}{backspace}{up}{backspace}{escape}xbkou")
    .contains("Theory 2 is back.")
  expect kept(player)[..2] == ["1 b", "2 tJhGl"]
  before = copy player.app
  expect player.press("u").contains(refusal)
  expect player.app.notebook == before.notebook
    and player.app.visit().theory_row == before.visit().theory_row
}

test "a theory comes back even if one that means the same was kept since" {
  var player = Player.with_three_theories()
  _ = player.press("o{backspace}{backspace}{escape}xtTDhGlkou")
  expect kept(player) == ["1 tTDhGl", "2 tDhGl", "3 tJh"]
}

const refusal = "The notebook is full. Discard one to make room, and press u again."

// The notebook is open and full, and u has just refused to bring back "tJhGl", which was theory 1.
fn refused() -> Player {
  var player = Player.with_three_theories()
  _ = player.press("o{backspace.repeat(3)}{escape}xbkxckxdkxfkxgkxhkxjko")
  expect player.press("u").contains("Theory 8 is back.")
  expect player.press("u").contains("Theory 9 is back.")
  expect kept(player)[7..] == ["8 tJh", "9 tDhGl"] and player.press("u").contains(refusal)
  player
}

const to_first_row = up.repeat(8)

test "a discard after a refusal makes room for the theory that was refused" {
  var player = refused()
  rows = rows_of(player.press(each("", "u") + "{to_first_row}{backspace}u"))
  expect rows.last() == "Theory 1 is back." and kept(player)[0] == "1 tJhGl"
  expect rows[1].ends_with("fits")
}

test "the theory that made room comes back in its turn, and a later discard goes to the front" {
  var player = refused()
  expect player.press("{to_first_row}{backspace}uu").contains(refusal)
  expect player.press("{down}{backspace}u").contains("Theory 2 is back. It was theory 1,")
  expect player.press("{down}{backspace}u").contains("Theory 3 is back.")
  expect kept(player)[..3] == ["1 tJhGl", "2 b", "3 d"] and player.press("u").contains(refusal)
  expect player.app.notebook.discarded.map(each => keys_of(each.steps)) == ["c"]
}

test "a refusal counts even if the keys after it arrive with it" {
  var player = refused()
  _ = player.press("{escape}ou{backspace}u")
  expect kept(player)[0] == "1 tJhGl"
}

test "only the first discard after a refusal goes to the back" {
  var player = refused()
  _ = player.press("{to_first_row}{backspace}{backspace}u")
  expect kept(player)[0] == "2 c"
  _ = player.press("u")
  expect kept(player)[0] == "1 tJhGl"
}

test "leaving the notebook forgets the refusal" {
  var player = refused()
  expect player.press(each(escape, "\r") + "o{backspace}u").contains("Theory 1 is back.")
  expect kept(player)[0] == "1 b"
}

test "reading why a theory is ruled out isn't leaving the notebook" {
  var player = refused()
  expect player.press("{to_first_row}w").contains("Theory 1 is ruled out.")
  _ = player.press("{escape}{backspace}u")
  expect kept(player)[0] == "1 tJhGl"
}

type Visit = keep_new | discard(row: u8) | undo | reopen

fn kept_keys(player: Player) -> List<Text> {
  player.app.notebook.theories().map(each => keys_of(each.steps))
}

fn discard_row(edit player: Player, row: u8) {
  _ = player.press(to_first_row + down.repeat(row % 9) + backspace)
}

// Presses u, and returns the theory that this added to the notebook, if it did.
fn undo(edit player: Player) -> Text? {
  before = kept_keys(player)
  _ = player.press("u")
  kept_keys(player).first_where(keys => not before.has(keys))
}

// It knows nothing of the order that the discards wait in, and just does what a refusal says.
test "every discard can be got back once, whatever came before and whichever makes room" (
  visits: List<Visit>,
  row: u8,
) {
  set_time_limit(120s)
  var player = Player.with_nine_rivals()
  var ever_kept = kept_keys(player)
  _ = player.press("o")
  for at, visit in visits.first_items(24) {
    match visit {
      :keep_new => {
        keys = "{"bcdf"[at % 4..at % 4 + 1]}{"h".repeat(at / 4)}"
        if player.press("{escape}x{keys}k").contains("Kept as") { ever_kept.push(keys) }
        _ = player.press("o")
      }
      :discard(choice) => discard_row(edit player, choice)
      :undo => _ = undo(edit player)
      :reopen => _ = player.press("{escape}o")
    }
  }

  gone = ever_kept.filter(keys => not kept_keys(player).has(keys))
  var back = List<Text>()
  for _ in gone {
    back.push(undo(edit player) else {
      discard_row(edit player, row)
      undo(edit player) else panic("making room didn't help")
    })
  }

  expect back.sorted() == gone.sorted()
  expect player.app.notebook.discarded.size == ever_kept.size - kept_keys(player).size
}
