// Writes up a run: its forecasts, its copies and what recovery cost.
import printf
import unicode { Align }
import ./journal { Entry }
import ./lineage { Lineage, PieceId }
import ./outcome { Outcome }
import ./plan { Plan }
import ./savings
import ./splitting { Project }
import ./times { format_seconds, format_time, nearest_second }

// The run that was asked for, and those that it's compared with.
pub type Runs {
  pub readonly asked: Outcome,
  undisturbed: Outcome,      // with no faults
  without_copies: Outcome?,  // with the same faults, or none if the budget is 0 already
}

// This is the only way to make a Runs, so no report is written before its figures are checked.
pub fn Runs.checked(
  take asked: Outcome,
  take undisturbed: Outcome,
  take without_copies: Outcome?,
) -> Runs {
  asked.check_figures(undisturbed)
  Runs { asked, undisturbed, without_copies }
}

pub fn report(plan: Plan, project: Project, runs: Runs) -> Text {
  outcome = runs.asked
  var sections = List.filled_by(outcome.forecasts.size, at => forecast(plan, project, outcome, at))
  sections.push(copies(plan, project.lineage, outcome.journal))
  sections.push(recovery(project.lineage, outcome.journal))
  sections.push(verdict(runs) + computing(outcome, runs.without_copies))
  sections.join("\n")
}

fn forecast(plan: Plan, project: Project, outcome: Outcome, revision: Size) -> Text {
  table = plan.forecast()
  title = "Forecast {printf.replace_control_chars(table.name)}, revision {revision + 1}"
  rows = outcome.forecasts[revision] else return "{title}: unfinished\n"

  var lines: List<List<Text>> = [table.columns + ["quantity"]]
  for key in rows.keys().sorted() { lines.push((copy key) + [rows[key].with_commas()]) }
  alignments = List.filled(table.columns.size, Align.left) + [Align.right]
  ready_at = outcome.ready_time(project.releases[revision])
  "{title}, ready at {format_time(ready_at)}\n" + unicode.format_table(lines, alignments)
}

fn copies(plan: Plan, lineage: Lineage, journal: [Entry]) -> Text {
  accounts = savings.accounts(lineage, journal)
  title = "Copies, with a budget of {plan.budget_rows.with_noun("row", "rows")}"
  if accounts.is_empty() { return "{title}: none\n" }

  var lines: List<List<Text>> = [["piece", "rows", "now", "reads", "spared"]]
  var spared_seconds = 0, kept_rows = 0
  for id, account in accounts {
    state = if account.is_kept { "kept" } else { "evicted" }
    lines.push([
      lineage.name(id),
      "{account.rows}",
      state,
      "{account.reads}",
      format_seconds(account.spared_seconds),
    ])
    spared_seconds += account.spared_seconds
    if account.is_kept { kept_rows += account.rows }
  }

  lines.push(["total", "{kept_rows}", "kept", "", format_seconds(spared_seconds)])
  "{title}\n" + unicode.format_table(lines, [:left, :right, :left, :right, :right])
}

// A piece counts as recomputed even if its first attempt was cut short.
fn recovery(lineage: Lineage, journal: [Entry]) -> Text {
  crashes = journal.count(entry => entry.event is :crashed(_)).with_noun("crash", "crashes")
  losses = journal.count(entry => entry.event is :transfer_lost(_, _))
  title = "Recomputed after {crashes} and {losses.with_noun("lost transfer", "lost transfers")}"

  var lines: List<List<Text>> = [["piece", "worker", "started", "cost"]]
  var seen = Set<PieceId>(), total_seconds = 0
  for entry in journal {
    :started(worker, id) = entry.event else continue
    if seen.add(id) { continue }
    seconds = lineage.pieces[id].seconds
    lines.push([
      lineage.name(id),
      "{worker.machine}",
      format_time(entry.at),
      format_seconds(seconds),
    ])
    total_seconds += seconds
  }

  if lines.size == 1 { return "{title}: nothing\n" }
  lines.push(["total", "", "", format_seconds(total_seconds)])
  "{title}\n" + unicode.format_table(lines, [:left, :right, :right, :right])
}

fn verdict(runs: Runs) -> Text {
  outcome = runs.asked
  if not outcome.is_complete() {
    return "Gave up at {format_time(outcome.ended_at)}, with no workers left.\n"
  }

  "Finished at {format_time(outcome.ended_at)}. "
    + "An undisturbed run gives the same figures at {format_time(runs.undisturbed.ended_at)}.\n"
}

fn computing(outcome: Outcome, without_copies: Outcome?) -> Text {
  seconds = nearest_second(outcome.computing_time())
  var text = "Workers computed for {format_seconds(seconds)} in all.\n"
  other = without_copies else return text

  other_seconds = nearest_second(other.computing_time())
  ending = if other.is_complete() { "finish" } else { "give up" }
  text += "With no copies, they compute for {format_seconds(other_seconds)} "
    + "and {ending} at {format_time(other.ended_at)}."
  if outcome.is_complete() and other.is_complete() {
    spared = other_seconds - seconds
    text += " Copies really {if spared < 0 { "cost" } else { "spared" }} {format_seconds(spared.abs())}."
  }

  text + "\n"
}
