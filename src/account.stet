// The record of what an operation did with each file and folder.
import json { Json }
import shared_state { Visitor }
import ./clash { Choice }
import ./path { TreePath }
import ./refusal { Refusal }
import ./sequence { Sequence }
import ./tree { Entry, Kind }
import ./volume { Tally }

pub type Outcome =
  | copied
  | moved
  | partly_moved  // The folder is at the target, but the source stays, as something is still in it.
  | discarded
  | skipped
  | canceled
  | failed

pub data Line is Json {
  path: TreePath,
  kind: Kind? = none,  // This is none if nothing was there.
  outcome: Outcome,
  target: TreePath? = none,
  choice: Choice? = none,  // The answer that was carried out, if it had a clash.
  reason: Refusal? = none,
}

pub type Account {
  pub readonly lines: Sequence<Line> = Sequence(),
  pub readonly covered: Tally = Tally {},
}

pub fn Account.new() -> Account { Account {} }

pub fn Account.visit_tables(edit self, edit visitor: Visitor) { @lines.visit(edit visitor) }

pub fn Account.add(edit self, entry: Entry, line: Line) {
  @lines.push_back(Line { ..line, kind: entry.kind() })
  @covered = @covered.plus(entry.tally())
}

pub fn Account.add_missing(edit self, path: TreePath) {
  @lines.push_back(Line { path, outcome: :failed, reason: :missing })
}
