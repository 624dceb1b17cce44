// What goes over the wire. Each message is one line of JSON, and README.md describes them.
import json { Json }
import ./account { Line }
import ./clash { Choice }
import ./operation { Ending, Question }
import ./path { BatchId, Name, TreePath }
import ./refusal { Refusal }
import ./tree { Batch, Content, Entry, Kind, shown_path }
import ./turns { OperationId }
import ./volume { ByteCount, Tally }

// ## Calls

pub type Call =
  | volumes
  | list(ListFolder)
  | make_folder(MakeFolder)
  | make_file(MakeFile)
  | rename(Rename)
  | copy_files(Carry)
  | move_files(Carry)
  | discard(Selection)
  | trash(Selection)
  | list_trash(ListTrash)
  | restore(Restore)
  | purge(Purge)
  | empty_trash(EmptyTrash)
  | answer(Answer)
  | cancel(Cancel)

pub Call is Json {
  tag = :member("call")
  copy_files as "copy"
  move_files as "move"
}

pub data ListFolder { path: TreePath, after: Text = "" }
pub data MakeFolder { path: TreePath }
pub data MakeFile { path: TreePath, size: ByteCount, content: Content = "" }
pub data Rename { path: TreePath, name: Name }
pub data Carry { from: TreePath, names: Names, into: TreePath }
pub data Selection { from: TreePath, names: Names }
pub data ListTrash { after: ItemKey? = none }
pub data ItemKey { batch: BatchId, name: Text }
pub data Restore { batch: BatchId, names: Names, into: TreePath? = none }
pub data Purge { batch: BatchId, names: Names }
pub data EmptyTrash { volume: Name }

pub data Answer {
  operation: OperationId,
  question: Int,
  choice: Choice,
  apply_to_all: Bool = false,
}

pub data Cancel { operation: OperationId }

pub type Names = Set<Name> where 1 <= it.size <= 10_000, "must have 1 to 10000 names"

// ## Replies

// Each call gets one reply, in the order of the calls.
pub type Reply =
  | ok
  | volumes(Volumes)
  | listing(Listing)
  | trash_listing(TrashListing)
  | accepted(Accepted)
  | refused(Refused)
  | bad_call(BadCall)

pub Reply is Json { tag = :member("reply") }

pub fn Reply.line(self) -> Text { json.encode(self) + "\n" }

pub data Volumes { volumes: List<VolumeInfo> }
pub data VolumeInfo { name: Name, capacity: ByteCount, used: Tally, trash: Tally }
pub data Listing { entries: List<ListedEntry>, has_more: Bool }
pub data ListedEntry { name: Name, entry: EntryInfo }
pub data TrashListing { items: List<ListedItem>, has_more: Bool }
pub data ListedItem { batch: BatchId, from: TreePath, name: Name, entry: EntryInfo, total: Tally }
pub data Accepted { operation: OperationId, waits_for: List<OperationId> }
pub data Refused { reason: Refusal }
pub data BadCall { problem: Text }

pub data EntryInfo { kind: Kind, size: ByteCount? = none, content: Content? = none }

pub fn describe(entry: Entry) -> EntryInfo {
  match entry {
    :file(size, content) => EntryInfo { kind: :file, size, content }
    :folder => EntryInfo { kind: :folder }
  }
}

// ## Notices

// The server sends these without being asked.
pub type Notice =
  | started(Started)
  | progress(Progress)
  | question(Asked)
  | account(AccountPage)
  | ended(Ended)
  | goodbye(Goodbye)

pub Notice is Json { tag = :member("notice") }

pub data Started { operation: OperationId, total: Tally }
pub data Progress { operation: OperationId, handled: Tally, total: Tally }

pub data Asked {
  operation: OperationId,
  question: Int,
  source: Text,
  target: TreePath,
  incoming: EntryInfo,
  existing: EntryInfo,
  choices: List<Choice>,
}

pub data AccountPage { operation: OperationId, items: List<Line> }
pub data Ended { operation: OperationId, ending: Ending, outcomes: Map<Text, Int> }
pub data Goodbye { reason: GoodbyeReason }
pub type GoodbyeReason = server_full | shutting_down | too_slow

pub fn question_notice(
  operation: OperationId,
  question: Question,
  batch: Frozen<Batch>?,
) -> Notice {
  Question { number, clash, choices } = question
  :question(Asked {
    operation,
    question: number,
    source: shown_path(clash.source, batch),
    target: clash.target,
    incoming: describe(clash.incoming),
    existing: describe(clash.existing),
    choices,
  })
}

const account_page_size = 100

pub fn account_pages(operation: OperationId, lines: [Line]) -> List<Notice> {
  // The pages have every line, in order.
  claim result.flat_map(notice => notice.account_lines()) == lines

  var notices = List<Notice>()
  for page in lines.chunks(account_page_size) {
    invariant notices.flat_map(notice => notice.account_lines())
        + _rest.remaining().flat_map(rest => rest)
      == lines

    notices.push(:account(AccountPage { operation, items: copy page }))
  }

  notices
}

pub spec fn Notice.account_lines(self) -> [Line] {
  if self is :account(page) { page.items } else { [] }
}
