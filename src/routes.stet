// Ties multiply: each FORMS/../ doubles them in a folder that has Forms and forms. This keeps the
// ways to the candidates as a graph, so that they can be counted without being walked one by one.
import ./ending { Ending, Place }

// Stands for all the ways on from one junction of the search.
pub type Route = Size

// Each path is spelled out by the texts of its steps.
data Step { text: Text, to: Target }

type Target = route(Route) | candidate(Place, cost: Int)

pub type Routes {
  steps: List<List<Step>> = [],  // by route, and they only lead to earlier routes
  // These are from the junctions that are still being searched, or else from the very start. Their
  // texts are whole beginnings of paths.
  loose: List<Step> = [],
}

pub fn Routes.new() -> Routes { Routes {} }

pub fn Routes.add_candidate(edit self, ending: Ending) {
  @loose.push(Step { text: ending.reading.path, to: :candidate(ending.place(), ending.cost()) })
}

// Notes that a path which begins like this can go on by the route.
pub fn Routes.join(edit self, followed: Str, route: Route) {
  @loose.push(Step { text: followed, to: :route(route) })
}

// Call this before a junction is searched, and `gather` afterward.
pub fn Routes.mark(self) -> Size { @loose.size }

// Makes a route of what was added since the mark, if anything was, and joins the path to it.
pub fn Routes.gather(edit self, mark: Size, followed: Str) -> Route? {
  if @loose.size == mark { return none }

  route = @steps.size
  @steps.push(@loose.split_off(mark).map(step => Step { ..step, text: step.text[followed.size..] }))
  @join(followed, route)
  route
}

// Leaves out each step that doesn't lead to the file of one of these, at its cost.
pub fn Routes.narrow(edit self, candidates: [Ending]) {
  ends = Set.of(candidates.map(ending => Target.candidate(ending.place(), ending.cost())))
  for route in 0..@steps.size {
    @steps[route] = @steps[route].filter(step => @leads_to(ends, step))
  }

  @loose = @loose.filter(step => @leads_to(ends, step))
}

fn Routes.leads_to(self, ends: Set<Target>, step: Step) -> Bool {
  if step.to is :route(route) { @leads_anywhere(route) } else { ends.has(step.to) }
}

pub fn Routes.leads_anywhere(self, route: Route) -> Bool { not @steps[route].is_empty() }

// Returns how many different paths there are, or `most` if there are more.
pub fn Routes.path_count(self, most: Size) -> Size {
  var known = Map<List<Route>, Size>()
  @count_from(@loose, most, edit known)
}

// Different corrections can give one path, so the steps that have the same text are taken together.
fn Routes.count_from(self, steps: [Step], most: Size, edit known: Map<List<Route>, Size>) -> Size {
  var total: Size = 0
  for _, alike in @without_blanks(steps).group_by(step => step.text) {
    routes = alike.filter_map(step => if step.to is :route(route) { route } else { none })
    onward = Set.of(routes).keys().sorted()
    count =
      known.get(onward) else @count_from(onward.flat_map(route => @steps[route]), most, edit known)
    known[onward] = count
    total = min(total + count + if routes.size < alike.size { 1 } else { 0 }, most)
    if total == most { break }
  }

  total
}

// A step has no text if it takes out a level, or starts a relative path. The next ones replace it.
fn Routes.without_blanks(self, steps: [Step]) -> List<Step> {
  steps.flat_map(step => if step.text.is_empty() and step.to is :route(route) {
    @without_blanks(@steps[route])
  } else {
    [step]
  })
}
