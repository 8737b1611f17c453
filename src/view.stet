// What the screen shows, and what each key does.
import extra/term_ui as ui
import extra/tui { Key, Mods, Run, Style }
import ./boards
import ./game { Action, Game, Notice }
import ./grid { Direction }
import ./levels { last_level, plan_for }
import ./record { Credit, Record }
import ./round { Mark }
import ./save_file { Trouble }

const time_between_frames = 25ms
const time_between_folds = 400ms

// Every key that acts on the game. `show` has the others, which quit or show the record.
const action_keys: List<(Key, Mods, Action)> = [
  (:left, :plain, :nudge(:left)),
  (:right, :plain, :nudge(:right)),
  (:up, :plain, :nudge(:up)),
  (:down, :plain, :nudge(:down)),
  (:char(fold_key(:left)), :plain, :fold(:left)),
  (:char(fold_key(:right)), :plain, :fold(:right)),
  (:char(fold_key(:up)), :plain, :fold(:up)),
  (:char(fold_key(:down)), :plain, :fold(:down)),
  (:tab, :plain, :swap_tool),
  (:char(' '), :plain, :punch),
  (:enter, :plain, :open),
  (:char('c'), :plain, :start_over),
  (:char('h'), :plain, :hint),
  (:char('n'), :plain, :next_puzzle),
  (:char('['), :plain, :change_level(:easier)),
  (:char(']'), :plain, :change_level(:harder)),
  (:char('u'), :plain, :undo),
  (:backspace, :plain, :undo),
  (:char('h'), :ctrl, :undo),  // Some terminals send Backspace this way.
]

table fold_key(toward: Direction) -> Char {
  :left  => 'a'
  :right => 'd'
  :up    => 'w'
  :down  => 's'
}

// What the screen shows that's no part of the game.
pub data Page {
  shows_record: Bool = false,
  is_saved: Bool = true,
  // This is shown until the next of the game's keys.
  trouble: Trouble? = none,
}

// Returns true if the game has changed in a way that has to be saved at once.
pub fn show(edit state: Game, edit page: Page) -> Bool {
  if ui.is_pressed(:char('q')) { ui.quit() }
  if ui.is_pressed(:char('r')) { page.shows_record = not page.shows_record }
  if page.shows_record and ui.is_pressed(:escape) { page.shows_record = false }

  // An opening waits while the record is shown, so that no win counts before its marks are seen.
  if page.shows_record {
    draw_record(state.record, page)
    return false
  }

  needs_saving = play(edit state, edit page)
  draw_game(state, page)
  needs_saving
}

// Moving the tool needn't be saved at once, so that an arrow never waits for the disk.
fn play(edit state: Game, edit page: Page) -> Bool {
  was_solved = state.is_solved()
  var has_moved = false
  for (key, mods, action) in action_keys {
    if ui.is_pressed(key, mods) {
      page.trouble = none
      state.act(action)
      if action is not :nudge(_) | :swap_tool { has_moved = true }
    }
  }

  if state.swing is not none {
    if ui.every("swing", time_between_frames) { state.advance_swing() }
  } else if state.stage() is :opening(moves) and ui.after("open {moves}", time_between_folds) {
    state.act(:open)
  }

  has_moved or state.is_solved() != was_solved
}

fn draw_game(state: Game, page: Page) {
  centered_row(header(state))
  ui.canvas((edit frame) => boards.draw(edit frame, state))
  draw_message(state, page)
  centered_row(credit_shown(state) + help_row(sheet_help(state)))
  centered_row(save_warning(page) + help_row(game_help(state)))
}

// Trouble with the save takes the place of any message but a hint, which the player has paid for.
// Those two share a row if they fit, since level 2's boards would shrink to make room for another.
fn draw_message(state: Game, page: Page) {
  trouble = page.trouble else return centered_row(message(state))
  wording = trouble_wording(trouble)
  if state.notice is some(:hint(_)) {
    both = message(state) + highlighted(" {wording.beside_hint}")
    ui.styled_text(both, wraps: true, align: :center)
  } else {
    centered_row(highlighted(wording.alone))
  }
}

fn draw_record(record: Record, page: Page) {
  bold = Style { bold: true }
  centered_row([Run { text: "Your record", style: bold }])
  ui.spacer()
  centered_row([
    Run { text: record_row("Puzzles solved", credit => copy credit.title), style: bold },
  ])
  for level in 1..=last_level {
    centered_row([
      Run { text: record_row("Level {level}", credit => "{record.count(level, credit)}") },
    ])
  }

  centered_row([Run { text: record_row("Total", credit => "{record.total(credit)}"), style: bold }])
  ui.spacer()
  centered_row(save_warning(page) + help_row([("r Esc", "back to the game"), ("q", "quit")]))
}

fn record_row(title: Str, cell: fn(Credit) -> Text) -> Text {
  title.pad_end(14) + Credit.all.map(credit => cell(credit).pad_start(13)).join("")
}

fn centered_row(take runs: List<Run>) { ui.styled_text(runs, wraps: false, align: :center) }

// This comes first in its row, so that a narrow terminal doesn't cut it off.
fn save_warning(page: Page) -> List<Run> {
  if page.is_saved { return [] }
  [Run { text: "Not saved   ", style: Style { color: :red, bold: true } }]
}

fn header(state: Game) -> List<Run> {
  dealt = state.round().puzzle
  folds = tokens(state.round().folds_left(), dealt.fold_limit(), "◆ ", "◇ ")
  punches = tokens(state.round().punches_left(), dealt.punch_limit(), "● ", "○ ")
  [
    Run { text: "Fold and Punch", style: Style { bold: true } },
    Run { text: "    Level {state.level()} of {last_level}    Folds " },
    Run { text: folds, style: Style { color: :yellow } },
    Run { text: "   Punches " },
    Run { text: punches, style: Style { color: :cyan } },
  ]
}

fn tokens(left: Size, limit: Size, unused: Str, used: Str) -> Text {
  unused.repeat(left) + used.repeat(limit - left)
}

fn message(state: Game) -> List<Run> {
  if state.notice is some(notice) { return highlighted(notice_text(notice)) }

  match state.stage() {
    :working if state.round().punches_left() == 0 => [
      Run { text: "Press Enter to open the paper." },
    ]
    :working if state.round().folds_left() == 0 => [
      Run { text: "The outlines on the target show the cells under the punch." },
    ]
    :working => [Run { text: plan_for(state.level()).trick.advice }]
    :open if state.shows_marks() => verdict(state)
    :opening(_) | :open => [Run { text: "Opening the paper" }]
  }
}

fn highlighted(text: Str) -> List<Run> { [Run { text, style: Style { color: :yellow } }] }

data Wording { alone: Text, beside_hint: Text }

fn trouble_wording(trouble: Trouble) -> Wording {
  match trouble {
    :unreadable => Wording {
      alone: "Your save can't be read, so it's left alone and this is a new game.",
      beside_hint: "Save can't be read",
    }
    :damaged => Wording {
      alone: "Your save is damaged, so it's left alone and this is a new game.",
      beside_hint: "Save is damaged",
    }
    :set_aside(name) => Wording {
      alone: "Your save was damaged, so it was set aside as {name}.",
      beside_hint: "Save set aside as {name}",
    }
  }
}

fn verdict(state: Game) -> List<Run> {
  var runs: List<Run> = [
    if state.is_solved() {
      text = if state.level() == last_level { "Solved, at the hardest level!" } else { "Solved!" }
      Run { text, style: Style { color: :green, bold: true } }
    } else {
      Run { text: "Not yet.", style: Style { bold: true } }
    },
  ]

  marks = state.round().paper.sheet.cells().map(cell => state.round().mark(cell))
  for kind in [Mark.matching, Mark.extra, Mark.missing] {
    (fill, _, label) = boards.mark_look(kind)
    runs.push(Run { text: "   {label}", style: Style { color: fill else :usual, bold: true } })
    runs.push(Run { text: " {marks.count(mark => mark == kind)} {kind.name}" })
  }

  runs
}

// This goes below the verdict, whose own row has no room for it.
fn credit_shown(state: Game) -> List<Run> {
  if not state.is_solved() { return [] }
  credit = state.credit() else panic("a solved puzzle has been counted")
  [Run { text: "Counts as {credit.title}.   ", style: Style { color: :green } }]
}

fn notice_text(notice: Notice) -> Text {
  match notice {
    :refused(:no_folds_left) => "No folds left. Press u to undo."
    :refused(:no_punches_left) => "No punches left. Press u to undo."
    :refused(:misses_paper) => "That would miss the paper."
    :already_punched => "There's already a hole right through there."
    :already_fresh => "This sheet is already fresh."
    :nothing_to_undo => "There's nothing to undo."
    :hint(:make(:fold(fold))) =>
      "Hint: press {fold_key(fold.toward)} to fold {fold.toward.name} on this line."
    :hint(:make(:punch(_))) => "Hint: press Space to punch here."
    :hint(:open) => "Hint: press Enter to open the paper."
    :hint(:undo(moves)) =>
      "Hint: there's no way to win from here. Undo {moves.with_noun("move", "moves")}."
  }
}

// Some keys, and what the help says that they do.
type HelpEntry = (Str, Str)

// The help's first row has the keys that work on this sheet.
fn sheet_help(state: Game) -> List<HelpEntry> { stage_help(state) + [("c", "start over")] }

fn stage_help(state: Game) -> List<HelpEntry> {
  if state.stage() is not :working and not state.shows_marks() { return [("Enter", "hurry")] }
  if state.is_solved() {
    return [("n", if state.level() < last_level { "next level" } else { "play another" })]
  }

  if state.stage() is :open { return [("u", "fold it up again")] }

  tool_help(state) + [("Enter", "open")]
}

fn tool_help(state: Game) -> List<HelpEntry> {
  match state.tool().kind {
    :crease(:x) => [("←→", "move"), ("↑↓", "turn"), ("a d", "fold left, right"), ("Tab", "punch")]
    :crease(:y) => [("↑↓", "move"), ("←→", "turn"), ("w s", "fold up, down"), ("Tab", "punch")]
    :punch if state.round().folds_left() == 0 => [("←↑↓→", "move"), ("Space", "punch")]
    :punch => [("←↑↓→", "move"), ("Space", "punch"), ("Tab", "crease")]
  }
}

// The help's second row has the rest.
fn game_help(state: Game) -> List<HelpEntry> {
  at_any_time: List<HelpEntry> = [("[ ]", "level"), ("r", "record"), ("q", "quit")]
  if state.is_solved() { return [("u", "undo")] + at_any_time }

  [("u", "undo"), ("h", "hint"), ("n", "new puzzle")] + at_any_time
}

fn help_row(entries: [HelpEntry]) -> List<Run> {
  var runs = List<Run>()
  for (key, meaning) in entries {
    if not runs.is_empty() { runs.push(Run { text: "   " }) }
    runs.push(Run { text: key, style: Style { bold: true } })
    runs.push(Run { text: " {meaning}", style: Style { dim: true } })
  }

  runs
}
