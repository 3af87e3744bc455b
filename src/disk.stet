// Asks Linux about one name at a time. This is the only module that touches the disk.
//
// Every question is put to the kernel, by the path as it was spelled. Nothing is worked out from
// modes, so access lists, mounts and a file server's own rules all count as they do for the user.
import file_details
import io
import system { FileKind, FsError }
import unix { FileInfo, Metadata }
import ./path_parts { is_dots, names_in }

// Linux refuses a longer path before it looks at any of its names.
pub const max_path_bytes = 4095

// Linux follows no more links than this in one path.
pub const max_links = 40

// A file or a folder that exists.
pub data Item {
  path: Text,  // as it was spelled, without repeated slashes
  real: Text,  // from /, with no links
  kind: FileKind,
  mode: Int = 0,
  user: Int = 0,
  group: Int = 0,
  device: Int = 0,
  inode: Int = 0,
}

pub data Link { path: Text, target: Text }

// Why a path goes no further. The paths in it are real ones.
pub type Stop =
  | absent(folder: Text, name: Text)
  | bad_name(folder: Text, name: Text)  // too long, or not allowed on that disk
  | too_long(Text)                      // The name may well be there.
  | not_folder(Text)
  | refuses_entry(Item)
  | refuses_reading(Item)
  | refuses_lookup(Text)  // though the folder that it's in can be entered
  | not_document(Item)    // a pipe, a socket or a device
  | link_loop
  | too_many_links
  | behind_link(Link, Stop)  // The link's target stops.
  | failed(path: Text, reason: Text)

// The real path of what stopped the walk, or "" if no one thing did.
pub fn Stop.place(self) -> Text {
  // Only one refusal is reported for each place, so two folders or links must never share one.
  claim if self is :refuses_entry(item) | :refuses_reading(item) { result == item.real }
  claim if self is :refuses_lookup(path) { result == path }
  claim if self is :behind_link(link, _) { result == link.path }

  match self {
    :absent(folder, name) | :bad_name(folder, name) => join(folder, name)
    :too_long(path) | :not_folder(path) | :refuses_lookup(path) | :failed(path, _) => path
    :refuses_entry(item) | :refuses_reading(item) | :not_document(item) => item.real
    :behind_link(link, _) => link.path
    :link_loop | :too_many_links => ""
  }
}

// Follows a path exactly as it's spelled, from the working folder.
pub fn locate(path: Str) -> Item {
  here = Item { path: "", real: io.real_path(".") catch _ { "." }, kind: :folder }
  follow(here, path)
}

// Follows a path exactly as it's spelled. A relative one starts in `folder`.
pub fn follow(folder: Item, path: Str) -> Item { follow_behind([], folder, path) }

// `links` are the ones whose targets are being followed, outermost first.
fn follow_behind(links: [Link], folder: Item, path: Str) -> Item {
  var item = if path.starts_with("/") { root() } else { copy folder }
  for name in names_in(path) {
    enter(item)
    item = child_behind(links, item, name)
  }

  if path.ends_with("/") and item.kind != :folder { fail Stop.not_folder(item.real) }
  item
}

pub fn root() -> Item {
  metadata = stat("/", follow: true) catch e { fail failure("/", e) }
  item_of("/", "/", metadata)
}

// Fails unless names can be looked up in the item.
pub fn enter(item: Item) {
  if item.kind != :folder { fail Stop.not_folder(item.real) }

  // Looking up "." takes the same right as any other name, but there may be no room for it. Any
  // other failure is left for the name that is looked up next, which will say more.
  inside = join(item.path, ".")
  is_refused = if inside.size <= max_path_bytes {
    FileInfo.stat(:path(system.any_path(inside)), true) is :failed(:denied)
  } else {
    FileInfo.check_access(system.any_path(item.path), :execute) is :failed(:denied)
  }

  if is_refused { fail Stop.refuses_entry(item) }
}

// Looks up one name in a folder that has been entered.
pub fn child(folder: Item, name: Str) -> Item { child_behind([], folder, name) }

fn child_behind(links: [Link], folder: Item, name: Str) -> Item {
  item = child_itself(folder, name)
  if item.kind == :link { through_link(links, folder, name) } else { item }
}

// What `child` would find, or none if it can't be reached.
pub fn kind_of(folder: Item, name: Str) -> FileKind? {
  child(folder, name).kind catch _ { none }
}

// The same as `child`, except that a link isn't followed.
pub fn child_itself(folder: Item, name: Str) -> Item {
  path = join(folder.path, name)
  place = join(folder.real, name)

  if path.size > max_path_bytes { fail past_limit(folder, name) }

  metadata = stat(path, follow: false) catch e {
    fail match e {
      :missing => Stop.absent(folder.real, name)
      :invalid => Stop.bad_name(folder.real, name)
      :denied => Stop.refuses_lookup(place)
      else => failure(place, e)
    }
  }

  item_of(path, if is_dots(name) { real_path(path) else place } else { place }, metadata)
}

// Why a path stops at the name that takes it over Linux's limit.
pub fn past_limit(folder: Item, name: Str) -> Stop {
  if name.size > max_path_bytes { return :bad_name(folder.real, name) }
  if is_known_absent(folder, name) {
    :absent(folder.real, name)
  } else {
    :too_long(join(folder.real, name))
  }
}

// For a path that's too long to ask about, only the folder's listing can say.
fn is_known_absent(folder: Item, name: Str) -> Bool {
  listed = entries(folder) catch _ { return false }
  not is_dots(name) and not listed.any(entry => entry.text() == name)
}

// The kernel follows the link. Only if it can't is the target walked here, to find out why.
fn through_link(links: [Link], folder: Item, name: Str) -> Item {
  path = join(folder.path, name)
  place = join(folder.real, name)
  metadata = stat(path, follow: true) catch e {
    // If the target turns out to be fine, the trouble is with the link itself.
    otherwise: Stop = match e {
      :invalid => :too_many_links
      :denied => :refuses_lookup(place)
      else => failure(place, e)
    }

    if links.any(outer => outer.path == place) { fail Stop.link_loop }
    if links.size == max_links { fail Stop.too_many_links }

    link = Link { path: place, target: link_target(path, place) }

    // Linux doesn't count a target toward the limit, so that's never what stops one.
    has_room = join(folder.path, link.target).size <= max_path_bytes
    start = Item { ..folder, path: if has_room { folder.path } else { folder.real } }
    _ = follow_behind(links + [link], start, link.target) catch stop {
      fail Stop.behind_link(link, if stop is :too_long(_) { otherwise } else { stop })
    }

    fail Stop.behind_link(link, otherwise)
  }

  item_of(path, real_path(path) else place, metadata)
}

fn link_target(path: Str, place: Str) -> Text {
  FileInfo.forget_causes()
  target = file_details.link_target(system.any_path(path)) catch e {
    fail if e.reason is :denied { Stop.refuses_lookup(place) } else { failure(place, e.reason) }
  }

  system.decode_file_name(target)
}

// Fails unless the item opens: a file for reading, or a folder to be entered and listed. A file's
// contents aren't read. A pipe or a device isn't opened at all, since that can have effects.
pub fn open(item: Item) {
  claim if succeeds { entries returned _ or io.open returned _ }

  match item.kind {
    :folder => {
      enter(item)
      _ = entries(item)
    }
    :file => {
      // file_details.open_regular_file would make the path two bytes longer.
      FileInfo.forget_causes()
      _ = io.open(system.any_path(item.path)) catch e { fail read_failure(item, e.reason) }
    }
    else => fail Stop.not_document(item)
  }
}

// Lists a folder, in no particular order.
pub fn entries(folder: Item) -> List<unix.Entry> {
  FileInfo.forget_causes()
  opened = io.open(system.any_path(folder.path)) catch e { fail read_failure(folder, e.reason) }
  match FileInfo.read_folder(opened.handle) {
    :ok(listed) => listed
    :failed(e) => fail read_failure(folder, e)
  }
}

fn stat(path: Str, follow: Bool) -> Metadata {
  FileInfo.forget_causes()
  match FileInfo.stat(:path(system.any_path(path)), follow) {
    :ok(metadata) => metadata
    :failed(e) => fail e
  }
}

// There's none if it's too long, or if a folder above the working one refuses entry.
fn real_path(path: Str) -> Text? {
  io.real_path(system.any_path(path)) catch _ { none }
}

fn item_of(path: Str, real: Str, metadata: Metadata) -> Item {
  Item {
    path,
    real,
    kind: metadata.kind,
    mode: metadata.mode,
    user: metadata.user,
    group: metadata.group,
    device: metadata.device,
    inode: metadata.inode,
  }
}

fn read_failure(item: Item, e: FsError) -> Stop {
  if e is :denied { :refuses_reading(item) } else { failure(item.real, e) }
}

// Prefers the system's own words, such as "stale file handle".
fn failure(path: Str, e: FsError) -> Stop {
  :failed(path, if FileInfo.take_cause(e) is some(cause) { "{cause}" } else { "{e}" })
}

// The working folder's path is empty, so that it adds nothing to the length of one below it.
pub fn join(folder: Str, name: Str) -> Text {
  if folder.is_empty() or folder.ends_with("/") { "{folder}{name}" } else { "{folder}/{name}" }
}
