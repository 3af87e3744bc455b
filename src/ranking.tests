import ./disk { Item }
import ./ending { Outcome }
import ./reading { Reading }

fn file(inode: Int) -> Item { Item { path: "f", real: "/f", kind: :file, inode } }

const locked = Item { path: "d", real: "/d", kind: :folder }

fn ended(path: Str, cost: u8, outcome: Outcome, matched: Int = 0) -> Ending {
  var reading = Reading.as_pasted(path)
  for _ in 0..cost { reading = reading.rewritten(:quotes, path) }
  Ending { reading, outcome, matched, unread: path }
}

fn judged(endings: [Ending]) -> Text {
  answer = judge(endings, [])
  "{answer.verdict.name}: {answer.ranked.map(ending => ending.reading.path).join(" ")}"
}

test "what was pasted comes first, even if only another path opens" {
  other = ended("a", 1, :opens(file(1)))
  expect judged([other, ended("z", 0, :opens(file(2)))]) == "opens: z a"
  expect judged([other, ended("z", 0, :exists(file(2), :refuses_reading(file(2))))])
    == "blocked: z a"
  expect judged([other, ended("z", 0, :stops(:refuses_entry(locked)))]) == "blocked: z a"
  expect judged([other, ended("z", 0, :stops(:failed("/z", "stale")))]) == "stuck: z a"
  expect judged([other, ended("z", 0, :stops(:absent("/", "z")))]) == "corrected: a"
}

test "a path that opens wins a tie with an obstacle, and isn't said to open as pasted" {
  obstacle = each(Outcome.stops(:refuses_entry(locked)), Outcome.stops(:link_loop))
  expect judged([ended("a", 1, obstacle), ended("z", 1, :opens(file(1)))]) == "corrected: z a"
}

test "ties are all shown, even two ways to one file" {
  endings = [
    ended("c", 2, :opens(file(1))),
    ended("b", 2, :opens(file(1))),
    ended("a", 2, :opens(file(2))),
  ]
  expect judged(endings) == "corrected: a b c"
}

test "a runner-up is shown if it's close, and is another file" {
  expect judged([
    ended("best", 1, :opens(file(1))),
    ended("same", 2, :opens(file(1))),
    ended("close", 3, :opens(file(2))),
    ended("far", 4, :opens(file(3))),
  ]) == "corrected: best close"
}

test "the best candidate is shown however much cheaper an obstacle is" {
  expect judged([ended("a", 9, :opens(file(1))), ended("b", 0, :stops(:refuses_entry(locked)))])
    == "blocked: b a"
}

test "a failure at a folder doesn't hide that it also refused entry" {
  refusal = Stop.refuses_entry(locked)
  failure = Stop.failed("/d", "stale")
  expect judged([ended("a", 1, :stops(failure)), ended("b", 2, :stops(refusal))]) == "stuck: a b"
}

test "a failure doesn't hide a refusal among the places that couldn't be searched" {
  refusal = Unsearched { cost: 1, stop: :refuses_entry(locked) }
  failure = Unsearched { cost: 1, stop: :failed("/d", "stale") }
  expect judge([], each([refusal, failure], [failure, refusal])).unsearched.has(refusal.stop)
}

test "a place that has no cost rules out missing, but isn't listed beside a path that exists" {
  place = Unsearched { cost: none, stop: :refuses_entry(locked) }
  expect judge([ended("a", 0, :stops(:absent("/", "a")))], [place]).verdict == :unsure
  expect judge([ended("a", 200, :opens(file(1)))], [place]).unsearched == []
}

test "the dead end that found most names is shown, and then the cleanest" {
  nothing = Outcome.stops(:absent("/", "x"))
  expect judged([ended("a", 0, nothing), ended("longer", 3, nothing, matched: 1)])
    == "missing: longer"
  expect judged([ended("'a'", 0, nothing), ended("a", 1, nothing)]) == "missing: a"
}
