// What goes over the wire. Each message is one line of JSON, and README.md describes them.
import json { Json }
import ./path { Name }
import ./volume { ByteCount }

pub type Call = volumes(NoArguments)
pub Call is Json { tag = :member("call") }

pub data NoArguments {}

// Each call gets one reply, in the order of the calls.
pub type Reply = volumes(Volumes) | bad_call(BadCall)
pub Reply is Json { tag = :member("reply") }

pub data Volumes { volumes: List<VolumeInfo> }
pub data VolumeInfo { name: Name, capacity: ByteCount }
pub data BadCall { problem: Text }

// The server sends these without being asked.
pub type Notice = goodbye(Goodbye)
pub Notice is Json { tag = :member("notice") }

pub data Goodbye { reason: GoodbyeReason }
pub type GoodbyeReason = server_full | shutting_down | too_slow | line_too_long
