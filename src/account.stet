// The record of what an operation did with each file and folder. It keeps only the unsent lines.
import json { Json }
import ./clash { Choice }
import ./memory
import ./path { BatchId, TreePath }
import ./refusal { Refusal }
import ./tree { Batch, Entry, Kind, Tree, shown_path }
import ./volume { Tally }

pub type Outcome =
  | copied
  | moved
  | partly_moved  // The folder is at the target, but the source stays, as something is still in it.
  | trashed
  | restored
  | discarded
  | skipped
  | canceled
  | failed

pub data Line {
  path: TreePath,
  kind: Kind? = none,  // This is none if nothing was there.
  outcome: Outcome,
  target: TreePath? = none,
  choice: Choice? = none,  // The answer that was carried out, if it had a clash.
  reason: Refusal? = none,
  batch: Frozen<Batch>?,
}

// A line as its window is sent it, which names no place in the trash.
pub data ShownLine is Json {
  path: Text,
  kind: Kind? = none,
  outcome: Outcome,
  target: Text? = none,
  choice: Choice? = none,
  reason: Refusal? = none,
  batch: BatchId? = none,
}

pub Line is StandIn {
  fn stand_in(self) -> ShownLine {
    ShownLine {
      path: shown_path(@path, @batch),
      kind: @kind,
      outcome: @outcome,
      target: if @target is some(target) and not target.is_trashed() {
        target.text()
      } else {
        none
      },
      choice: @choice,
      reason: @reason,
      batch: @batch?.id,
    }
  }

  // The server never reads one.
  fn from_stand_in(take _line: ShownLine) -> Line? { none }
}

pub type Lines = SpecMap<TreePath, Line>

pub type Account {
  pub readonly unsent: List<Line> = [],
  pub readonly unsent_bytes: Int = 0,
  pub readonly outcomes: Map<Text, Int> = Map(),
  pub readonly covered: Tally = Tally {},
  pub readonly sent: ProofOnly<List<Line>> = proof_only([]),
  pub readonly by_path: ProofOnly<Lines> = proof_only(SpecMap<TreePath, Line>()),
}
  // No place is named twice.
  claim every place: TreePath { @times_named(place) == Int(@by_path.has(place)) }
  claim every line in @lines() { @by_path.get(line.path) == line }

pub spec fn Account.lines(self) -> [Line] { @sent + @unsent }

pub spec fn Account.times_named(self, place: TreePath) -> Int {
  @lines().count(line => line.path == place)
}

pub fn Account.new() -> Account {
  claim every place: TreePath { not result.by_path.has(place) }

  Account {}
}

// The caller has to send these.
pub fn Account.take_unsent(edit self) -> List<Line> {
  claim identical(result, old @unsent) and @unsent.is_empty()
  claim identical(@by_path, old @by_path) and identical(@lines(), (old self).lines())

  @sent = proof_only(@sent + @unsent)
  @unsent_bytes = 0
  replace(edit @unsent, [])
}

pub fn Account.add(edit self, entry: Entry, line: Line) {
  proved require not @by_path.has(line.path)
  claim identical(@by_path, (old @by_path).with_entry(line.path, Line {
    ..line,
    kind: entry.kind(),
  }))

  @push(Line { ..line, kind: entry.kind() })
  @covered = @covered.plus(entry.tally())
}

pub fn Account.add_missing(edit self, path: TreePath, batch: Frozen<Batch>?) {
  proved require not @by_path.has(path)
  claim identical(@by_path, (old @by_path).with_entry(path, Line {
    path,
    outcome: :failed,
    reason: :missing,
    batch,
  }))

  @push(Line { path, outcome: :failed, reason: :missing, batch })
}

// Adds a line, and one like it for everything below its path.
pub fn Account.add_all(edit self, tree: Tree, top: Line) {
  proved require every place: TreePath {
    if place.is_in(top.path) { not @by_path.has(place) }
  }

  claim tree.has(top.path) and has_added(@by_path, old @by_path, tree, top)

  places = tree.subtree(top.path)
  for done, place in places {
    invariant every each: TreePath {
      if places[..done].has(each) {
        @by_path.get(each) is some(line) and line.follows(top, each, tree)
      } else {
        @by_path.get(each) == (old @by_path).get(each)
      }
    }

    target = top.target.map(target => place.rebase(top.path, target))
    choice = if place == top.path { top.choice } else { none }
    @add(tree.at(place), Line { ..top, path: place, target, choice })
  }
}

// True if `lines` is `before` with a line for each place in the tree from `top` down.
pub spec fn has_added(lines: Lines, before: Lines, tree: Tree, top: Line) -> Bool {
  every place: TreePath {
    if tree.has(place) and place.is_in(top.path) {
      lines.get(place) is some(line) and line.follows(top, place, tree)
    } else {
      lines.get(place) == before.get(place)
    }
  }
}

pub spec fn Line.follows(self, top: Line, place: TreePath, tree: Tree) -> Bool {
  @path == place
    and @kind == tree.kind_at(place)
    and @outcome == top.outcome
    and @choice == (if place == top.path { top.choice } else { none })
    and match top.target {
      some(to) => @target is some(arrival) and arrival.is_image(place, top.path, to)
      none => @target is none
    }
}

fn Account.push(edit self, take line: Line) {
  proved require not @by_path.has(line.path)
  claim identical(@by_path, (old @by_path).with_entry(old line.path, old line))

  @by_path = proof_only(@by_path.with_entry(line.path, line))
  @outcomes.increment(line.outcome.name)
  @unsent_bytes += memory.line_bytes(line)
  @unsent.push(line)
}
