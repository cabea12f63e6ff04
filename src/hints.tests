// Returns the stem and the namesake, with --pass raw.
fn cut_beside_raw(name: Str) -> Text {
  Cut { stem, namesake } = Hints { pass_words: ["raw"] }.cut(name)
  "{stem.utf8_lossy()} {namesake?.utf8_lossy() else "none"}"
}

test cut_beside_raw {
  "a.raw.exr"     => "a.raw a.raw"
  "a.RAW"         => "a a.RAW"
  "a.raw.xmp"     => "a a.raw"
  "a.raw.exr.xmp" => "a.raw none"
  "a.exr"         => "a none"
  "raw"           => "raw none"
}
