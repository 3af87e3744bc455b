// Puts what was found into words.
import system { FileKind }
import ./disk { Item, Stop }
import ./quoting { quoted }

pub fn opens(item: Item) -> Text { "It opens the {noun(item.kind)} {quoted(item.real)}." }

pub fn explain(stop: Stop) -> Text {
  match stop {
    :absent(folder, name) => "The folder {quoted(folder)} has nothing named {quoted(name)}."
    :bad_name(folder, name) => "Nothing in {quoted(folder)} can have the name {quoted(name)}."
    :too_long => "The full path is over Linux's limit of {disk.max_path_bytes} bytes."
    :not_folder(path) => "{quoted(path)} isn't a folder, so nothing is inside it."
    :refuses_entry(item) => "The folder {quoted(item.real)} refuses entry ({rights(item)})."
    :refuses_reading(item) =>
      "The {noun(item.kind)} {quoted(item.real)} refuses to be read ({rights(item)})."
    :refuses_lookup(path) => "The system refuses access to {quoted(path)}."
    :not_document(item) => "{quoted(item.real)} is a {noun(item.kind)}, and not a document."
    :link_loop => "That comes back to a link that's already being followed."
    :too_many_links => "That takes more links than the {disk.max_links} that Linux follows."
    :behind_link(link, behind) =>
      "The link {quoted(link.path)} points to {quoted(link.target)}.\n{explain(behind)}"
    :failed(path, reason) => "The system failed at {quoted(path)}: {reason}."
  }
}

fn rights(item: Item) -> Text {
  "mode {item.mode.to_radix(8, 3)}, owner {item.user}, group {item.group}"
}

table noun(kind: FileKind) -> Str {
  :file                         => "file"
  :folder                       => "folder"
  :link                         => "link"
  :pipe                         => "pipe"
  :socket                       => "socket"
  :char_device or :block_device => "device"
  :unknown                      => "special file"
}
