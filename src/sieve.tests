import ./disk { Item, Stop }
import ./reading { Reading }

data Drawn { kind: Kind, folder: Few, matched: Few, cleanups: Few, levels: Few }
type Kind = absent | not_folder | refused | failed
type Few = Int where 0 <= it <= 2

fn ending_of(drawn: Drawn, path: Str) -> Ending {
  var reading = Reading.as_pasted("pasted").rewritten(:quotes, path)
  for _ in 0..drawn.cleanups { reading = reading.rewritten(:quotes, path) }
  for _ in 0..drawn.levels { reading = reading.rewritten(:skipped_level, path) }

  folder = "/{drawn.folder}"
  stop: Stop = match drawn.kind {
    :absent => :absent(folder, "f")
    :not_folder => :not_folder(folder)
    :refused => :refuses_entry(Item { path: folder, real: folder, kind: :folder })
    :failed => :failed(folder, "stale")
  }

  Ending { reading, outcome: :stops(stop), matched: drawn.matched, unread: path }
}

test "the answer is the same without the endings that aren't admitted" (all: List<Drawn>) {
  var sieve = Sieve.new(), endings = List<Ending>(), admitted = List<Ending>()
  for index, drawn in all {
    ending = ending_of(drawn, "{index}")
    endings.push(ending)
    if sieve.admit(ending) { admitted.push(ending) }
  }

  (whole, sifted) = (ranking.judge(endings, []), ranking.judge(admitted, []))
  expect sifted.verdict == whole.verdict
  expect sifted.ranked.map(shown => shown.unread) == whole.ranked.map(shown => shown.unread)
  expect sifted.unsearched == whole.unsearched
}
