// Words the refusal of a history that contradicts itself, and finds the row to blame.
import ./history { Entry }
import ./register { Conflict }
import ./sheet { Mistake }

pub fn explain(conflict: Conflict, ordinance: [Entry]) -> Mistake {
  (culprit, problem) = match conflict {
    :vacant(number) => (
      ordinance.last_where(entry => entry.number == number and entry.action is not :enact(_)),
      "changes section {number}, which has already been repealed or renumbered",
    )
    :taken(number) => (
      ordinance.last_where(entry => assigned_number(entry) == number),
      "assigns the number {number}, which is still in use",
    )
  }

  entry = culprit else panic("a conflict comes from one of the ordinance's rows")
  Mistake { line: entry.line, message: "ordinance {entry.ordinance} {problem}" }
}

fn assigned_number(entry: Entry) -> Str? {
  match entry.action {
    :enact(_) => entry.number
    :renumber(to) => to
    :amend(_, _) | :correct | :repeal(_) => none
  }
}
