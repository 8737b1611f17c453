// What the screen shows, and what each key does.
import extra/term_ui as ui
import extra/tui { Key, Run, Style }
import ./boards
import ./game { Action, Game, Notice }
import ./levels { last_level, plan_for }

const keys: List<(Key, Action)> = [
  (:left, :nudge(:left)),
  (:right, :nudge(:right)),
  (:up, :nudge(:up)),
  (:down, :nudge(:down)),
  (:char('a'), :fold(:left)),
  (:char('d'), :fold(:right)),
  (:char('w'), :fold(:up)),
  (:char('s'), :fold(:down)),
  (:tab, :swap_tool),
  (:char(' '), :punch),
  (:char('u'), :undo),
  (:backspace, :undo),
]

pub fn show(edit state: Game) {
  for (key, action) in keys {
    if ui.is_pressed(key) { state.act(action) }
  }

  if ui.is_pressed(:char('q')) { ui.quit() }

  centered_row(header(state))
  ui.canvas((edit frame) => boards.draw(edit frame, state))
  centered_row([message(state)])
  centered_row(key_help(move_keys(state)))
  centered_row(key_help([("u", "undo"), ("q", "quit")]))
}

fn centered_row(take runs: List<Run>) { ui.styled_text(runs, wraps: false, align: :center) }

fn header(state: Game) -> List<Run> {
  dealt = state.round.puzzle
  folds = tokens(state.round.folds_left(), dealt.fold_limit(), "◆ ", "◇ ")
  punches = tokens(state.round.punches_left(), dealt.punch_limit(), "● ", "○ ")
  [
    Run { text: "Fold and Punch", style: Style { bold: true } },
    Run { text: "    Level {state.level} of {last_level}    Folds " },
    Run { text: folds, style: Style { color: :yellow } },
    Run { text: "   Punches " },
    Run { text: punches, style: Style { color: :cyan } },
  ]
}

fn tokens(left: Size, limit: Size, unused: Str, used: Str) -> Text {
  unused.repeat(left) + used.repeat(limit - left)
}

fn message(state: Game) -> Run {
  match state.notice {
    some(notice) => Run { text: notice_text(notice), style: Style { color: :yellow } }
    none => Run { text: plan_for(state.level).trick.advice }
  }
}

fn notice_text(notice: Notice) -> Text {
  match notice {
    :refused(:no_folds_left) => "No folds left. Press u to undo."
    :refused(:no_punches_left) => "No punches left. Press u to undo."
    :refused(:misses_paper) => "That would miss the paper."
    :already_punched => "There's already a hole right through there."
    :nothing_to_undo => "There's nothing to undo."
  }
}

fn move_keys(state: Game) -> List<(Str, Str)> {
  match state.tool.kind {
    :crease(:x) => [("←→", "move"), ("↑↓", "turn"), ("a d", "fold left, right"), ("Tab", "punch")]
    :crease(:y) => [("↑↓", "move"), ("←→", "turn"), ("w s", "fold up, down"), ("Tab", "punch")]
    :punch => [("←↑↓→", "move"), ("Space", "punch"), ("Tab", "crease")]
  }
}

fn key_help(entries: [(Str, Str)]) -> List<Run> {
  var runs = List<Run>()
  for (key, meaning) in entries {
    if not runs.is_empty() { runs.push(Run { text: "   " }) }
    runs.push(Run { text: key, style: Style { bold: true } })
    runs.push(Run { text: " {meaning}", style: Style { dim: true } })
  }

  runs
}
