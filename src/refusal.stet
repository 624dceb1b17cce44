// The reasons that a call is refused, or that an operation can't handle one of its files.
import json { Json }

pub type Refusal =
  | missing
  | not_a_folder
  | name_taken
  | outside_volumes  // Only volumes are at the top of the tree, and they can't be changed.
  | inside_itself
  | already_there   // A move names the folder that its sources are in.
  | no_destination  // The folder to copy or move into isn't there.
  | no_space
  | too_long           // A name or a path would be over its limit.
  | busy               // It would disturb a running operation, or rename what a waiting one named.
  | no_such_operation  // It has ended, or it isn't this window's.
  | no_such_question
  | no_such_batch
  | not_offered
  | too_many_operations
  | server_full

pub Refusal is Json
