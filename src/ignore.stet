// The folders that the user asked to ignore, and which descriptors they cover. Paths are worked out
// from their text alone, so no link is followed, and a folder needn't exist.
import ./groups { Group }
import ./history { History, holdings }

// The names that lead to a folder from the root.
pub type Folder { names: List<Text> }

const root = Folder { names: [] }

pub fn Folder.path(self) -> Text { "/" + @names.join("/") }

// Where a path leads, if a relative one starts here. The root is its own parent.
fn Folder.resolve(self, path: Str) -> Folder {
  var names = if path.starts_with("/") { List<Text>() } else { copy @names }
  for name in path.split('/') {
    match name {
      "" | "." => {}
      ".." => _ = names.pop()
      else => names.push(name)
    }
  }

  Folder { names }
}

// `folders` are in the order given, with any repeats.
pub type Ignored { pub readonly folders: List<Folder> }

pub const no_folders = Ignored { folders: [] }

pub fn Ignored.new(paths: [Text], current_folder: Str) -> Ignored {
  current = root.resolve(current_folder)
  Ignored { folders: paths.map(path => current.resolve(path)) }
}

// The position of the first folder that the group is in, or below.
pub fn Ignored.first_to_cover(self, group: Group) -> Int? {
  claim if result is some(at) { 0 <= at < @folders.size }

  if @folders.is_empty() or group.folder.is_empty() { return none }
  place = root.resolve(group.folder)
  @folders.find_where(folder => place.names.starts_with(folder.names))
}

pub fn Ignored.covers(self, group: Group) -> Bool { @first_to_cover(group) is not none }

// How many descriptors each folder was the first to cover, in the latest round.
pub fn Ignored.counts_in(self, history: History) -> List<Size> {
  claim result.size == @folders.size
  claim every at, count in result {
    count == holdings(history.latest).count(held => @first_to_cover(held.group) == at)
  }

  by_folder = history.counts_by(holding => @first_to_cover(holding.group))
  List.filled_by(@folders.size, at => if by_folder.get(at) is some(counts) {
    counts[history.rounds]
  } else {
    0
  })
}
