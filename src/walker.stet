// Walks a reading through the tree, one folder at a time, and tries each correction on the way.
import sha256 { sha256 }
import unicode
import ./disk { Item }
import ./ending { Ending, Outcome }
import ./findings { Findings }
import ./listings { Listings }
import ./names
import ./path_parts { is_dots }
import ./reading { Reason }
import ./routes { Route, Routes }
import ./scouts { Role, Scouts, Start }
import ./tree { Tree }
import ./walk { Leeway, Walk }

// What all the walks of one search share
pub type Walker {
  pub readonly tree: Tree,
  pub findings: Findings,
  pub scouts: Scouts,
  pub listings: Listings = Listings.new(),
  pub routes: Routes = Routes.new(),
  pub readonly has_ties: Bool = false,  // whether any met on the way to a candidate
  pub repeats_ties: Bool = false,  // whether they go on from there, or are only added to the routes
  visits: Map<Unread, Map<Junction, Visit>> = Map(),
}

pub spec fn Walker.has_uncorrected(self) -> Bool { @findings.has_uncorrected() }

pub spec fn Walker.is_new(self) -> Bool { @findings.best is none and @visits.is_empty() }

pub spec fn Walker.follows(self, earlier: Walker) -> Bool { @findings.follows(earlier.findings) }

// The uncorrected walk goes first, so there's nothing yet for a shortcut to prefer to it.
spec fn Walker.is_first_walk(self, walk: Walk) -> Bool {
  walk.reading.cost == 0 and not walk.leeway.is_unconfirmed and @visits.is_empty()
}

// The rest of a walk's path. It's a digest, since a long path has thousands of long tails.
type Unread = [u8; 32]

// With the unread part of its path, this is all that decides where a walk can still go, and how
// far it will have got.
data Junction {
  folder: Text,
  is_in_tree: Bool,
  is_too_long: Bool,
  leeway: Leeway,
  matched: Int,
  guesses: Int,
  role: Role,
}

// It only has a route if it led to a candidate.
data Visit { cost: Int, route: Route? }

pub fn Walker.new(tree: Tree, pasted: Str) -> Walker {
  claim result.is_new() and result.findings.pasted == pasted

  Walker { tree, findings: Findings.new(pasted), scouts: Scouts.new(tree.paths) }
}

// If a real name has turned out to have what looked like wrapping, this forgets every walk so far,
// and returns true.
pub fn Walker.restart_for_scouts(edit self) -> Bool {
  claim @findings.pasted == old @findings.pasted
  claim if result { @is_new() } else { @follows(old self) }

  scouts = @scouts.revised(@findings.best) else return false
  findings = Findings.new(@findings.pasted)
  self = Walker { tree: @tree, findings, scouts, listings: @listings }
  true
}

pub fn Walker.start(edit self, start: Start, leeway: Leeway) {
  proved require start.reading.pasted == @findings.pasted and not leeway.is_unconfirmed
  claim @follows(old self)
  claim if (old self).is_new() and start.reading.cost == 0 { @has_uncorrected() }

  if not @findings.has_room_for(start.reading.cost) { return }

  is_absolute = start.reading.path.starts_with("/")
  walk = Walk { reading: start.reading, role: start.role, leeway, is_in_tree: not is_absolute }
  top = (if is_absolute { disk.root() } else { @tree.top() }) catch stop {
    return @record(walk, :stops(stop))
  }

  @arrive(top, Walk { ..walk, is_in_tree: @tree.holds(top) })
}

// Carries on from an item that the walk has reached.
fn Walker.arrive(edit self, item: Item, walk: Walk) {
  proved require walk.reading.pasted == @findings.pasted
  claim @follows(old self)
  claim if (old self).is_first_walk(walk) { @has_uncorrected() }

  if walk.unread().is_empty() {
    return @record(walk, final_outcome(@tree, item, walk.reading.path))
  }

  disk.enter(item) catch stop { return @record(walk, :stops(stop)) }
  @pass_through(item, walk)
}

// Carries on from a folder that has been entered, unless a walk as good has been this way.
pub fn Walker.pass_through(edit self, folder: Item, walk: Walk) {
  proved require walk.reading.pasted == @findings.pasted
  claim @follows(old self)
  claim if (old self).is_first_walk(walk) { @has_uncorrected() }

  if walk.role.is_spent(walk.reading, walk.unread()) { return }

  // Links and .. can bring very many walks to one junction. A tie is the only one worth repeating,
  // and only if there's a candidate at the end of it.
  junction = Junction {
    folder: folder.real,
    is_in_tree: walk.is_in_tree,
    is_too_long: @tree.is_too_long(walk.reading.path),
    leeway: walk.leeway,
    matched: walk.matched,
    guesses: walk.reading.guess_count(),
    role: walk.role,
  }

  unread = sha256(walk.unread())
  cost = walk.reading.cost
  if @visits.get(unread)?.get(junction) is some(visit) and visit.cost <= cost {
    if visit.cost == cost and visit.route is some(route) { @pass_as_tie(folder, walk, route) }
    return
  }

  mark = @routes.mark()
  @branch(folder, walk)
  route = @routes.gather(mark, walk.followed())
  edit visits = @visits.get_or_insert(unread, Map())
  visits[junction] = Visit { cost, route }
}

fn Walker.pass_as_tie(edit self, folder: Item, walk: Walk, route: Route) {
  proved require walk.reading.pasted == @findings.pasted
  claim @follows(old self)

  @has_ties = true
  if not @repeats_ties { return @routes.join(walk.followed(), route) }
  if @routes.leads_anywhere(route) { @branch(folder, walk) }
}

// Tries each way on from a folder that has been entered. Outside the tree, nothing is corrected.
fn Walker.branch(edit self, folder: Item, walk: Walk) {
  proved require walk.reading.pasted == @findings.pasted
  claim @follows(old self)
  claim if (old self).is_first_walk(walk) { @has_uncorrected() }

  // Every folder has . and .., so they can't confirm a guess.
  if is_dots(walk.next_name()) and walk.is_unconfirmed() { return }

  // The exact name is asked for and not looked for, since a listing may be refused or leave it out.
  @step(folder, walk)
  if not walk.is_in_tree or is_dots(walk.next_name()) { return }

  respellings = @respellings(folder, walk)
  for respelled in respellings {
    if @findings.has_room_for(respelled.reading.cost) { @step(folder, respelled) }
  }

  if walk.leeway.may_guess_name and @can_afford(walk, :near_name) {
    for name in @listings.near_names(folder, walk.next_name(), walk.is_at_last_name()) {
      guess = walk.with_near_name(name)
      @scouts.note_real_name(walk.next_name(), name, guess.reading.cost)
      @step(folder, guess)
    }
  }

  // To call a blocked folder an added level would be to say that it isn't the one that was meant.
  if walk.may_drop_level() and @can_afford(walk, :added_level) {
    is_blocked = ([walk] + respellings).any(each => is_refused(folder, each.next_name()))
    if not is_blocked { @pass_through(folder, walk.without_level()) }
  }

  if walk.leeway.may_insert and @can_afford(walk, :skipped_level) { @insert_levels(folder, walk) }
}

fn Walker.can_afford(self, walk: Walk, reason: Reason) -> Bool {
  @findings.has_room_for(walk.reading.cost + reason.cost)
}

fn is_refused(folder: Item, name: Str) -> Bool {
  disk.enter(disk.child(folder, name)) catch stop { return ending.trouble(stop) == :blocked }
  false
}

// Tries each subfolder as a level that the path skipped.
fn Walker.insert_levels(edit self, folder: Item, walk: Walk) {
  proved require walk.reading.pasted == @findings.pasted
  claim @follows(old self)

  cost = walk.reading.cost + Reason.skipped_level.cost
  subfolders = @listings.possible_folders(folder) catch stop {
    return @findings.note_unsearched(cost, stop)
  }

  wanted = names.key(walk.next_name())
  for name in subfolders {
    // Many readings may try the same subfolders, and each question is slow on a file server.
    if not @listings.may_have_spelling(disk.join(folder.real, name), wanted) { continue }

    {
      subfolder = disk.child(folder, name)
      disk.enter(subfolder)
      @pass_through(subfolder, walk.with_level(name))
    } catch stop {
      @findings.note_unsearched(cost, stop)
    }
  }
}

// Returns a walk for each other spelling of the next name that the folder has.
fn Walker.respellings(edit self, folder: Item, walk: Walk) -> List<Walk> {
  claim @follows(old self)
  claim every respelled in result { respelled.reading.pasted == walk.reading.pasted }

  name = walk.next_name()
  spellings = @listings.spellings(folder, name) catch stop {
    @findings.note_unsearched(walk.reading.cost + 1, stop)

    // Without a listing, this is the one spelling that can be guessed.
    [Text(unicode.trim(name))].filter(trimmed => not trimmed.is_empty())
  }

  // The cheapest go first, or all that follows would be searched again for each cheaper one.
  spellings
    .filter_map(real => walk.respelled(try names.difference(name, real), real))
    .sorted_by(respelled => respelled.reading.cost)
}

// Looks up the walk's next name, exactly as it's spelled.
fn Walker.step(edit self, folder: Item, walk: Walk) {
  proved require walk.reading.pasted == @findings.pasted
  claim @follows(old self)
  claim if (old self).is_first_walk(walk) { @has_uncorrected() }

  name = walk.next_name()
  child = next_item(@tree, folder, walk) catch stop {
    if ending.trouble(stop) != :dead_end {
      @scouts.note_real_name(name, name, walk.reading.cost)
      return @record(walk.advanced(), :stops(stop))
    }

    // A guessed level that the next name doesn't bear out says nothing about the path.
    if not walk.is_unconfirmed() { @record(walk, :stops(stop)) }
    return
  }

  @scouts.note_real_name(name, name, walk.reading.cost)

  // A folder that the tree links to counts as part of it.
  is_in_tree = @tree.holds(child) or (walk.is_in_tree and name != "..")
  @arrive(child, Walk { ..walk.advanced(), is_in_tree })
}

fn next_item(tree: Tree, folder: Item, walk: Walk) -> Item {
  // The disk is asked without repeated slashes, but Linux counts them.
  if tree.is_too_long(walk.through_name()) { fail disk.past_limit(folder, walk.next_name()) }
  disk.child(folder, walk.next_name())
}

fn final_outcome(tree: Tree, item: Item, path: Str) -> Outcome {
  // Opening is really tried.
  claim if result is :opens(opened) { disk.open(opened) returned _ }

  if path.ends_with("/") and item.kind != :folder { return :stops(:not_folder(item.real)) }

  // Its last name was within the limit, but the slashes after that count too.
  if tree.is_too_long(path) { return :stops(:too_long(item.real)) }

  disk.open(item) catch stop { return :exists(item, stop) }
  :opens(item)
}

fn Walker.record(edit self, walk: Walk, outcome: Outcome) {
  proved require walk.reading.pasted == @findings.pasted
  claim @follows(old self)
  claim if walk.reading.cost == 0 { @has_uncorrected() }

  // What stops a scout nearly always stops a cleaned reading too, and is ranked at that one's cost.
  // So it's only listed if nothing is ranked, when it rules out calling the file missing.
  if not walk.role.is_ranked(walk.reading) {
    if outcome is :stops(stop) { @findings.note_unsearched(none, stop) }
    return
  }

  ending = Ending { reading: walk.reading, outcome, matched: walk.matched, unread: walk.unread() }
  if ending.is_candidate() { @routes.add_candidate(ending) }
  @findings.add(ending)
}
