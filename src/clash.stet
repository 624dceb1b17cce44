// What can be done when a name is taken.
import json { Json }
import ./order { Order }
import ./path { Name, TreePath }
import ./tree { Entry, Kind, Tree }

pub type Choice = skip | replace | merge | keep_both
pub Choice is Json

pub data Clash { source: TreePath, target: TreePath, incoming: Entry, existing: Entry }

// What's in the way may be one of the order's own sources, as when a file is copied into its own
// folder, or may hold them, as when /v/a/a is moved into /v.
pub fn Clash.offers(self, order: Order, choice: Choice) -> Bool {
  claim result == @allows(order, choice)

  match choice {
    :skip | :keep_both => true
    :replace => not order.selects(@target) and not @target.contains(order.from)
    :merge => @incoming is :folder and @existing is :folder and not order.selects(@target)
  }
}

pub spec fn Clash.allows(self, order: Order, choice: Choice) -> Bool {
  match choice {
    :skip | :keep_both => true
    :replace => not order.has_in_sources(@target) and not order.from.is_in(@target)
    :merge => @incoming is :folder and @existing is :folder and not order.has_in_sources(@target)
  }
}

// The answers that were given with "apply to all". Each covers clashes between the same kinds of
// thing, so that replacing all files never wipes out a folder.
pub type StandingAnswers { by_kinds: Map<(Kind, Kind), Choice> = Map() }

pub fn StandingAnswers.new() -> StandingAnswers { StandingAnswers {} }

pub spec fn StandingAnswers.is_empty(self) -> Bool { @by_kinds.is_empty() }

pub spec fn StandingAnswers.covers(self, clash: Clash, choice: Choice) -> Bool {
  @by_kinds.get(clash.kinds()) == choice
}

pub fn StandingAnswers.add(edit self, clash: Clash, choice: Choice) {
  @by_kinds[clash.kinds()] = choice
}

pub fn StandingAnswers.choice_for(self, order: Order, clash: Clash) -> Choice? {
  claim every choice: Choice {
    (result == choice) == (@covers(clash, choice) and clash.allows(order, choice))
  }

  choice = try @by_kinds.get(clash.kinds())
  if clash.offers(order, choice) { choice } else { none }
}

// What a window has said may be replaced. It's only for proofs.
pub spec data Consent {
  targets: SpecSet<TreePath> = SpecSet<TreePath>(),
  kinds: SpecSet<(Kind, Kind)> = SpecSet<(Kind, Kind)>(),  // from "apply to all"
}

pub spec fn Consent.is_empty(self) -> Bool { @targets.is_empty() and @kinds.is_empty() }

pub spec fn Consent.after(self, clash: Clash, choice: Choice, apply_to_all: Bool) -> Consent {
  if choice is not :replace { return self }
  Consent {
    targets: @targets.with_key(clash.target),
    kinds: if apply_to_all {
      @kinds.with_key((clash.incoming.kind(), clash.existing.kind()))
    } else {
      @kinds
    },
  }
}

// True if the window has said that `source` may replace `target`, as they are in `tree`.
pub spec fn Consent.covers(self, tree: Tree, source: TreePath, target: TreePath) -> Bool {
  @targets.has(target)
    or (tree.kind_at(source) is some(incoming)
      and tree.kind_at(target) is some(existing)
      and @kinds.has((incoming, existing)))
}

pub spec fn StandingAnswers.is_within(self, consent: Consent) -> Bool {
  every kinds: (Kind, Kind) {
    if @by_kinds.get(kinds) is some(:replace) { consent.kinds.has(kinds) }
  }
}

fn Clash.kinds(self) -> (Kind, Kind) { (@incoming.kind(), @existing.kind()) }

// Returns a name such as "plan (2).txt", or none if it would be too long.
pub fn numbered_name(name: Name, kind: Kind, number: Int) -> Name? {
  (stem, extension) = name.cut_last('.')
  if kind is :file and not stem.is_empty() and extension is some(ending) {
    Name.of("{stem} ({number}).{ending}")
  } else {
    Name.of("{name} ({number})")
  }
}

expect numbered_name("plan.v1.txt", :file, 2) == "plan.v1 (2).txt"
expect numbered_name("plan", :file, 3) == "plan (3)"
expect numbered_name(".profile", :file, 2) == ".profile (2)"
expect numbered_name("v1.0", :folder, 2) == "v1.0 (2)"
expect numbered_name("x".repeat(252), :file, 2) is none
