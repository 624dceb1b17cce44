// What a window has asked for: some names in one folder, and what to do with them.
import ./path { Name, TreePath }
import ./refusal { Refusal }

pub type Action = copy_into(TreePath) | move_into(TreePath) | discard

pub fn Action.destination(self) -> TreePath? {
  match self {
    :copy_into(folder) | :move_into(folder) => folder
    :discard => none
  }
}

pub type Order {
  pub readonly action: Action,
  pub readonly from: TreePath,
  pub readonly names: Set<Name>,
}
  // A folder can't be moved or copied inside itself.
  claim not goes_inside_itself(@action, @from, @names)

spec fn goes_inside_itself(action: Action, from: TreePath, names: Set<Name>) -> Bool {
  action.destination() is some(into) and any name in names { from.join(name).contains(into) }
}

// This looks only at the paths. What's in the tree may change before the order's turn comes.
pub fn Order.new(action: Action, from: TreePath, take names: Set<Name>) -> Order fails Refusal {
  if from.is_root() { fail Refusal.outside_volumes }
  if action.destination() is some(into) {
    if into.is_root() { fail Refusal.outside_volumes }
    if names.any(name => from.join(name).contains(into)) { fail Refusal.inside_itself }
    if action is :move_into(_) and into == from { fail Refusal.already_there }
  }

  Order { action, from, names }
}

pub fn Order.is_move(self) -> Bool { @action is :move_into(_) }
