// Builds the line of each call, for the scripts here and the scenes in src/. A field that isn't
// given is left out, so that the server's own default applies.
import json

pub fn list_volumes() -> Text { json.object().put("call", "volumes").finish() }

pub fn list_folder(path: Str, after: Str = "") -> Text {
  call = json.object().put("call", "list").put("path", path)
  if after.is_empty() { call.finish() } else { call.put("after", after).finish() }
}

pub fn make_folder(path: Str) -> Text {
  json.object().put("call", "make_folder").put("path", path).finish()
}

pub fn make_file(path: Str, size: Int, content: Str = "") -> Text {
  call = json.object().put("call", "make_file").put("path", path).put("size", size)
  if content.is_empty() { call.finish() } else { call.put("content", content).finish() }
}

pub fn rename(path: Str, name: Str) -> Text {
  json.object().put("call", "rename").put("path", path).put("name", name).finish()
}

pub fn copy_files(from: Str, names: [Text], into: Str) -> Text {
  json.object().put("call", "copy").put("from", from).put("names", names).put("into", into).finish()
}

pub fn move_files(from: Str, names: [Text], into: Str) -> Text {
  json.object().put("call", "move").put("from", from).put("names", names).put("into", into).finish()
}

pub fn discard(from: Str, names: [Text]) -> Text {
  json.object().put("call", "discard").put("from", from).put("names", names).finish()
}

pub fn trash(from: Str, names: [Text]) -> Text {
  json.object().put("call", "trash").put("from", from).put("names", names).finish()
}

pub fn list_trash() -> Text { json.object().put("call", "list_trash").finish() }

pub fn list_trash_after(batch: Int, name: Str) -> Text {
  after = json.object().put("batch", batch).put("name", name)
  json.object().put("call", "list_trash").object("after", after).finish()
}

pub fn restore(batch: Int, names: [Text], into: Text? = none) -> Text {
  call = json.object().put("call", "restore").put("batch", batch).put("names", names)
  if into is none { call.finish() } else { call.put("into", into).finish() }
}

pub fn purge(batch: Int, names: [Text]) -> Text {
  json.object().put("call", "purge").put("batch", batch).put("names", names).finish()
}

pub fn empty_trash(volume: Str) -> Text {
  json.object().put("call", "empty_trash").put("volume", volume).finish()
}

pub fn answer(operation: Int, question: Int, choice: Str, apply_to_all: Bool = false) -> Text {
  about = json.object().put("call", "answer").put("operation", operation).put("question", question)
  call = about.put("choice", choice)
  if apply_to_all { call.put("apply_to_all", true).finish() } else { call.finish() }
}

pub fn cancel(operation: Int) -> Text {
  json.object().put("call", "cancel").put("operation", operation).finish()
}

expect answer(1, 2, "skip") == `{"call":"answer","operation":1,"question":2,"choice":"skip"}`
