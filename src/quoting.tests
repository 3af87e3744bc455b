import ./shown { OddName, bytes_of, is_all_visible, names_in }

test quoted {
  "Plan é.pdf "               => "“Plan é.pdf ”"
  `"S:\a" <b>`                => `“"S:\a" <b>”`
  "a\nb\u{1b}[2J"             => "“a<U+000A>b<U+001B>[2J”"
  "a\u{a0}b\u{200b}"          => "“a<U+00A0>b<U+200B>”"
  "\u{202e}fdp.exe"           => "“<U+202E>fdp.exe”"
  "”<U+0041><0xFF>"           => "“<U+201D><U+003C>U+0041><U+003C>0xFF>”"
  "a\u{fff9}\u{2800}\u{f028}" => "“a<U+FFF9><U+2800><U+F028>”"
}

test "an accent is left as it is only where it can be seen" {
  expect quoted("e\u{323}\u{302}e\u{302}") == "“e\u{323}\u{302}e\u{302}”"
  expect quoted("\u{301}e") == "“<U+0301>e”"
  expect quoted("a\n\u{338}") == "“a<U+000A><U+0338>”"
  expect quoted("e\u{301}\u{301}\u{302}") == "“e\u{301}<U+0301><U+0302>”"
  expect quoted("e\u{301}\u{302}\u{303}") == "“e\u{301}\u{302}<U+0303>”"
}

expect quoted(system.decode_file_name(['a', 0xe9])) == "“a<0xE9>”"

test "no name can act on the terminal" (name: List<u8>) {
  expect not quoted(system.decode_file_name(name)).char_list().any(c => c.is_unsafe_to_print())
}

test "a shown name can all be seen, and gives back its exact bytes" (name: OddName) {
  text = quoted(system.decode_file_name(bytes_of(name)))
  expect is_all_visible(text)
  expect names_in(text) == [bytes_of(name)]
}

test is_visible {
  "Rates – Final é.xlsx"  => true
  "e\u{301}"              => true
  "“final” <U+0041><0xE9" => true
  "a\nb"                  => false
  "a\u{1b}[2J"            => false
  "a\u{a0}b"              => false
  "\u{202e}fdp.exe"       => false
  "\u{301}e"              => false
}

expect not is_visible(system.decode_file_name(['a', 0xe9]))

test "a name is visible just if no more than its quotes and brackets need spelling out" (
  odd: OddName,
) {
  name = system.decode_file_name(bytes_of(odd))
  plain = name.replace("“", "x").replace("”", "x").replace("<", "x")
  expect is_visible(name) == (quoted(plain) == "“{plain}”")
  if is_visible(name) { expect is_all_visible(plain) and name.bytes == bytes_of(odd) }
}
