import ./shown { OddName, bytes_of, is_all_visible, names_in }

fn stops_at(name: Str) -> List<Stop> {
  item = Item { path: "unused", real: name, kind: :folder }
  [
    :absent(name, name),
    :bad_name(name, name),
    :too_long(name),
    :not_folder(name),
    :refuses_entry(item),
    :refuses_reading(item),
    :refuses_lookup(name),
    :not_document(item),
    :behind_link(disk.Link { path: name, target: name }, :link_loop),
    :failed(name, "stale"),
  ]
}

test "every part of a report shows an odd name visibly and exactly" (odd: OddName) {
  name = system.decode_file_name(bytes_of(odd))
  item = Item { path: "unused", real: name, kind: :file }
  pasted = Reading.as_pasted(name)
  reading = pasted.rewritten(:quotes, name)
  report = render(Answer {
    verdict: :corrected,
    pasted_stop: Ending { reading: pasted, outcome: :stops(:not_folder(name)) },
    ranked: [
      Ending { reading, outcome: :opens(item) },
      Ending { reading, outcome: :exists(item, :refuses_reading(item)) },
    ],
    unsearched: stops_at(name),
  })

  expect report.split('\n').all(line => is_all_visible(line))

  // There are 2 for the paste, 4 for each candidate, and 13 for the stops.
  expect names_in(report) == List.filled(23, bytes_of(odd))
}
