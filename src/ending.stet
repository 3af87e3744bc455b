// Where the walk of one reading ended.
import ./disk { Item, Stop }
import ./reading { Reading }

pub type Outcome =
  | opens(Item)
  | exists(Item, Stop)  // The whole path is there, but what it names doesn't open.
  | stops(Stop)

pub data Ending {
  reading: Reading,
  outcome: Outcome,
  matched: Int = 0,   // how many of the pasted names were found in the tree
  unread: Text = "",  // the rest of the path, from the name that led nowhere
}

// What a stop says about the path.
pub type Trouble =
  | dead_end  // Nothing is there.
  | blocked   // Permission is refused, so nobody can say what's there.
  | stuck     // A link is broken, or the system can't go on.

pub fn trouble(stop: Stop) -> Trouble {
  // A refusal is never taken for anything else.
  claim if stop is :refuses_entry(_) | :refuses_reading(_) | :refuses_lookup(_) {
    result == :blocked
  }

  claim if stop is :behind_link(_, behind) { (result == :blocked) == (trouble(behind) == :blocked) }

  // Nor is a broken link, a failing disk or a long path taken for a name that isn't there.
  claim if stop is :behind_link(_, _) | :failed(_, _) | :too_long(_) { result != :dead_end }

  match stop {
    :absent(_, _) | :bad_name(_, _) | :not_folder(_) => :dead_end
    :refuses_entry(_) | :refuses_reading(_) | :refuses_lookup(_) => :blocked
    :not_document(_) | :too_long(_) | :link_loop | :too_many_links | :failed(_, _) => :stuck
    :behind_link(_, behind) => if trouble(behind) == :blocked { :blocked } else { :stuck }
  }
}

// Whether there may be something behind the stop that couldn't be seen.
pub fn hides_contents(stop: Stop) -> Bool {
  claim if trouble(stop) == :blocked or stop is :failed(_, _) | :too_long(_) { result }
  claim if trouble(stop) == :dead_end { not result }

  match stop {
    :behind_link(_, behind) => hides_contents(behind)
    :failed(_, _) | :too_long(_) => true
    else => trouble(stop) == :blocked
  }
}

pub fn Ending.cost(self) -> Int { @reading.cost }

// Whether the whole path exists.
pub fn Ending.is_candidate(self) -> Bool { @outcome is not :stops(_) }

pub fn Ending.is_dead_end(self) -> Bool {
  // The ranking's claims excuse dead ends, so nothing else may pass for one.
  claim result == (@outcome is :stops(:absent(_, _) | :bad_name(_, _) | :not_folder(_)))

  @outcome is :stops(stop) and trouble(stop) == :dead_end
}

// The real path of the last thing that a dead end reached, or none for any other ending.
pub fn Ending.last_reached(self) -> Str? {
  :stops(:absent(path, _) | :bad_name(path, _) | :not_folder(path)) = @outcome else return none
  path
}

// Two endings have the same place if they reached the same file, or were stopped in the same way by
// the same thing. A disk that ignores case gives one file several real paths.
pub type Place = file(device: Int, inode: Int) | obstacle(Trouble, path: Text)

pub fn Ending.place(self) -> Place {
  match @outcome {
    :opens(item) | :exists(item, _) => :file(item.device, item.inode)
    :stops(stop) => place_of(stop)
  }
}

pub fn place_of(stop: Stop) -> Place { :obstacle(trouble(stop), stop.place()) }
