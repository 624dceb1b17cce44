// What goes over the wire. Each message is one line of JSON, and README.md describes them.
import json { Json }
import ./path { Name, TreePath }
import ./refusal { Refusal }
import ./tree { Content, Entry, Kind }
import ./volume { ByteCount, Tally }

// ## Calls

pub type Call = volumes | list(ListFolder) | make_folder(MakeFolder) | make_file(MakeFile)

pub Call is Json { tag = :member("call") }

pub data ListFolder { path: TreePath, after: Text = "" }
pub data MakeFolder { path: TreePath }
pub data MakeFile { path: TreePath, size: ByteCount, content: Content = "" }

// ## Replies

// Each call gets one reply, in the order of the calls.
pub type Reply = ok | volumes(Volumes) | listing(Listing) | refused(Refused) | bad_call(BadCall)

pub Reply is Json { tag = :member("reply") }

pub data Volumes { volumes: List<VolumeInfo> }
pub data VolumeInfo { name: Name, capacity: ByteCount, used: Tally }
pub data Listing { entries: List<ListedEntry>, has_more: Bool }
pub data ListedEntry { name: Name, entry: EntryInfo }
pub data Refused { reason: Refusal }
pub data BadCall { problem: Text }

pub data EntryInfo { kind: Kind, size: ByteCount? = none, content: Content? = none }

pub fn describe(entry: Entry) -> EntryInfo {
  match entry {
    :file(size, content) => EntryInfo { kind: :file, size, content }
    :folder => EntryInfo { kind: :folder }
  }
}

// ## Notices

// The server sends these without being asked.
pub type Notice = goodbye(Goodbye)
pub Notice is Json { tag = :member("notice") }

pub data Goodbye { reason: GoodbyeReason }
pub type GoodbyeReason = server_full | shutting_down | too_slow | line_too_long
