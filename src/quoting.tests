test quoted {
  "Plan é.pdf "      => "“Plan é.pdf ”"
  `"S:\a" <b>`       => `“"S:\a" <b>”`
  "a\nb\u{1b}[2J"    => "“a<U+000A>b<U+001B>[2J”"
  "a\u{a0}b\u{200b}" => "“a<U+00A0>b<U+200B>”"
  "\u{202e}fdp.exe"  => "“<U+202E>fdp.exe”"
  "”<U+0041><0xFF>"  => "“<U+201D><U+003C>U+0041><U+003C>0xFF>”"
}

expect quoted(system.decode_file_name(['a', 0xe9])) == "“a<0xE9>”"

test "no name can act on the terminal" (name: List<u8>) {
  expect not quoted(system.decode_file_name(name)).char_list().any(c => c.is_unsafe_to_print())
}
