import random
import ./helpers { pick, pick_pair, runs }

test "an address or a placeholder in angle brackets doesn't open an element" {
  brackets = each("<style@example.com>", "<code.org>", "<pre-order link>", "<i@example.com>")
  expect runs("a {brackets} b\n\nc") == "a | b | c"
}

test "a less-than sign doesn't make a tag with an arrow in a later sentence" {
  expect runs("if x<b it fails. Go -> home") == "if x b it fails | go home"
}

test "a script ends at its first closing tag" {
  expect runs("a <script>write('<script>')</script> b") == "a | b"
}

test "an attribute's value may have an angle bracket or a sentence in it, or not be closed" {
  tag = each("<img alt='x > y'>", "<img alt=\"It is. So\">", "<img alt=\"x>", "<img\nsrc=x.png />")
  expect runs("a {tag} b <br> \"c\" d") == "a | b | d"
}

test "no part of a bare address is counted" {
  address = each("https://fr.wikipedia.org/wiki/Café/de/Flore", "www.example.com/path/to/page")
  expect runs("a {address} b") == "a | b"
}

test "a bare address doesn't take in the mark that closes its quotation" {
  expect runs("a &ldquo;https://b.org&rdquo; c") == "a | c"
}

test "prose reads the same with any bare address as with a piece of code" (seed: Int) {
  var rng = random.new(seed)
  var address = pick(edit rng, ["https://b.org", "http://www.b.org", "www.b.org", "WWW.b.org"])
  for _ in 0..=rng.below(4) {
    address.add(pick(edit rng, [
      "/", "/b-", "/b_", "/?b=", "/b&amp;b=", "/b&b;", "/#", "/%20", "/b'",
    ]))
    address.add(pick(edit rng, ["b", "7", "café", "cafe\u{301}", "мир", "語"]))
  }

  (before, after) = pick_pair(edit rng, [
    ("a ", " c"),
    ("a ", ". C"),
    ("a (", "), c"),
    ("a—", "—c"),
    ("a \"", "\" c"),
    ("a ‘", "’ c"),
    ("a '", "' c"),
    ("a *'", "'* c"),
    ("a _'", ".'_ c"),
    ("a &quot;", "&quot; c"),
    ("a &lsquo;", "&rsquo; c"),
    ("a &#39;", "&#39; c"),
    ("a \\'", "\\' c"),
    ("a ", "&nbsp;c"),
    ("a ", "&hellip;C"),
    ("a ", "。c"),
  ])
  expect (address, runs("{before}{address}{after}")) == (address, runs("{before}`b`{after}"))
}

test "her words are read after an address that ends an emphasized quotation" {
  emphasis = each("*", "**", "_", "~~", "==")
  expect runs("a {emphasis}'See https://example.com'{emphasis} b") == "a | b"
}

test "a link's title may have a bracket that isn't paired" {
  title = each("\"Hello :)\"", "\"Hello :(\"", "'1) Hello'")
  expect runs("[Tom](https://example.com {title})'s b") == "tom's b"
}
