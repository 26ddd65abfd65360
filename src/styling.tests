// Says where the markup counts as styling, in the order of the rows of styling.stet's table.
fn places(typed: Str) -> Text {
  [
    past(typed).is_empty(),
    size_before_paragraph(typed) is not none,
    trim_before_mark(typed).is_empty(),
    trim_after_inner_mark(typed).is_empty(),
    past(typed).chars.all(c => may_trail_mark(c)),
    typed.chars.all(c => may_trail_address(c)),
  ]
    .map(counts => if counts { "yes" } else { "no" })
    .join(" ")
}

test places {
  "*"    => "yes yes yes yes yes yes"
  "_"    => "yes yes yes yes yes yes"
  "~~"   => "yes yes yes yes yes yes"
  "=="   => "no yes yes no yes yes"
  "="    => "no no no no yes yes"
  "~"    => "no yes yes yes yes yes"
  "["    => "no yes yes yes no no"
  "]"    => "no no no no yes no"
  "](a)" => "yes no no no yes no"
  "<em>" => "yes yes no no yes no"
  "<p>"  => "no yes no no no no"
  "("    => "no no yes yes no no"
}
