test meaning {
  `S:\Plans`    => :slashes
  `Ann\ Lee\f`  => :slashes
  `a\ b\`       => :slashes
  `\\#a`        => :slashes
  `\#a`         => :slashes
  `dept\#Old`   => :likely_slashes
  `\#a\(old)`   => :likely_slashes
  `Ann\ Lee`    => :likely_escapes
  `a\#1\ b`     => :likely_escapes
  `dept\'90s/f` => :likely_escapes
}
