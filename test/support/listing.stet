// Asks the server what's in its tree.
import json { Json }
import ./call_lines { list_folder, list_volumes }
import ./window { Window }

// Returns how many files and folders are in the trash, on all volumes.
pub fn trash_size(edit window: Window) -> Int {
  window.send(list_volumes())
  var size = 0
  for volume in json.parse(window.receive()).at("volumes").items() {
    size += volume.at("trash").at("files").int() + volume.at("trash").at("folders").int()
  }

  size
}

// Returns how many files are on the first volume.
pub fn file_count(edit window: Window) -> Int {
  window.send(list_volumes())
  json.parse(window.receive()).at("volumes").item(0).at("used").at("files").int()
}

data Kind is Json { kind: Text }
data Listed is Json { name: Text, entry: Kind }
data Listing is Json { entries: List<Listed>, has_more: Bool }

// Returns the path of everything below these folders.
pub fn places_below(edit window: Window, tops: [Text]) -> Set<Text> {
  var places = Set<Text>(), unlisted = copy tops
  while unlisted.pop() is some(folder) {
    var after = ""
    loop {
      window.send(list_folder(folder, after))
      listing = json.decode<Listing>(window.receive())
      for listed in listing.entries {
        places.add("{folder}/{listed.name}")
        if listed.entry.kind == "folder" { unlisted.push("{folder}/{listed.name}") }
        after = listed.name
      }

      if not listing.has_more { break }
    }
  }

  places
}
