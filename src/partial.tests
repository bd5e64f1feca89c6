import ./samples { worn }

// The exact reading and the restoration, when the first of these words was cut and worn.
fn found(words: Str, wear: Str) -> (Text?, Text?) {
  supported = words.words().map(word => letters.of_text(word))
  traces = worn(letters.to_text(supported[0]), wear)
  (
    exact(traces, supported).map(reading => letters.signs_to_text(reading)),
    restoration(traces, supported).map(reading => letters.signs_to_text(reading)),
  )
}

test found {
  "1771 1772", "################" => ("177.", "177.")
  // These have no letter in common that isn't there to be read.
  "1764 1784", "........####"     => ("17.4", none)
  "57 78", "########"             => ("..", none)
  // One reading needs no dot, and no dots match words with different numbers of letters.
  "57", "########"                => (none, none)
  "TIT TIII", "##########"        => (none, none)
  // The O that's seen is the second letter of one word and the third of the other.
  "TOII IIOT", "####.....####"    => (none, none)
}
