// Finds the names in a folder that a pasted one could stand for. Each folder is only listed once,
// since many readings ask about it, and each question is slow on a file server.
import ./disk { Item }
import ./names
import ./near { Outline }

// Both are by the folder's real path. One that couldn't be listed isn't kept, and is asked again.
pub type Listings {
  by_folder: Map<Text, Listing> = Map(),
  outlines: Map<Text, List<(Text, Outline)>> = Map(),  // only made if a near name is tried there
}

data Listing { names_by_key: Map<Text, List<Text>> = Map(), possible_folders: List<Text> = [] }

pub fn Listings.new() -> Listings { Listings {} }

// Returns the folder's names that are spellings of this one. Fails if it can't be listed.
pub fn Listings.spellings(edit self, folder: Item, name: Str) -> List<Text> {
  listing = @by_folder.get_or_insert_by(folder.real, () => list(folder))
  listing.names_by_key.get(names.key(name)) else []
}

// Returns its names that are folders, or may lead to one. Fails if it can't be listed.
pub fn Listings.possible_folders(edit self, folder: Item) -> List<Text> {
  @by_folder.get_or_insert_by(folder.real, () => list(folder)).possible_folders
}

// Whether the folder at this real path has a name with this key, or hasn't been listed.
pub fn Listings.may_have_spelling(self, folder: Str, key: Str) -> Bool {
  listing = @by_folder.get(folder) else return true
  listing.names_by_key.has(key)
}

// Returns the folder's names that are near this one, unless it has a spelling of it. There are none
// unless the folder has been listed already.
pub fn Listings.near_names(edit self, folder: Item, name: Str, is_last_name: Bool) -> List<Text> {
  listing = @by_folder.get(folder.real) else return []
  if listing.names_by_key.has(names.key(name)) or disk.kind_of(folder, name) is not none {
    return []
  }

  pasted = near.outline(name)
  outlines = @outlines.get_or_insert_by(folder.real, () => listing.outlines())
  outlines.filter_map(((real, outline)) => match try near.nearness(pasted, outline) {
    // What can't be reached may be a file, and then the walk says what's in the way.
    :by_extension if not is_last_name or disk.kind_of(folder, real) == :folder => none
    else => real
  })
}

fn list(folder: Item) -> Listing {
  var listing = Listing {}
  for entry in disk.entries(folder).sorted_by(entry => entry.name[..]) {
    name = entry.text()
    listing.names_by_key.get_or_insert(names.key(name), []).push(name)
    if entry.kind is :folder | :link | :unknown { listing.possible_folders.push(name) }
  }

  listing
}

fn Listing.outlines(self) -> List<(Text, Outline)> {
  @names_by_key.values().flat_map(alike => alike.map(name => (name, near.outline(name))))
}
