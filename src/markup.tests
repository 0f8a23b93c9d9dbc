// Returns the paths' values as they're written, or the first mistake and its offset.
fn find(text: [u8]) -> Text {
  var progress = Progress.new(), found = ""
  for at, byte in text {
    was_in_path = progress.place.is_in_path()
    progress = progress.then(byte)
    if progress.place is :refused(mistake) { return "{mistake.name} at {at}" }

    is_in_path = progress.place.is_in_path()
    if was_in_path {
      found.add(if is_in_path { "{Char(byte)}" } else { ")" })
    }

    if is_in_path and not was_in_path { found.add("(") }
  }

  if progress.mistake_at_end() is some(mistake) { "{mistake.name} at the end" } else { found }
}

test "a path is the d of a path or an svg:path, however it's spaced and quoted" {
  (name, space, quote) = (each("path", "svg:path"), each("", " ", "\t\r\n"), each("'", `"`))
  expect find("<{name} {space}d{space}={space}{quote}A{quote}{space}/>") == "(A)"
  expect find(`<path a='"' d="'>"b=">"d=''></path><path/><path>`) == "('>)()"
}

test "no other element or attribute has one" {
  element = each(
    "glyph",
    "p",
    "pat",
    "paths",
    "Path",
    "xpath",
    "ppath",
    "svg",
    "svg:",
    "svg:pat",
    "svg:paths",
    "svg:svg:path",
    "s:path",
    ":path",
    "x:path",
    "svgpath",
    "/path",
    " path",
    "g path=''",
  )
  expect find("<{element} d='A'/><path d='B'/>") == "(B)"

  attribute = each("", "D", "dd", "dx", "id", "data-d", "svg:d", "d:d")
  expect find("<path {attribute}='A' d='B' {attribute}='C'/>") == "(B)"
}

test "what only looks like a path is passed over" {
  (before, after) = each(
    ("<!--", "-->"),
    ("<!-->", "-->"),
    ("<!--->", "--->"),
    ("<!-- -> - -> ' ", "-->"),
    ("<![CDATA[", "]]>"),
    ("<![CDATA[]> ] ]> ' ", "]]]>"),
    ("<?", "?>"),
    ("<?>", "??>"),
    ("<?a ? > ' ", "?>"),
    (`<g title=">`, `">`),
    (`<!DOCTYPE svg SYSTEM "[>`, `">`),
    ("<!DOCTYPE svg [", "] >"),
    (`<!DOCTYPE svg [<!ENTITY a 'b'><!ENTITY e "]> <!-- `, `">]>`),
    (`<!DOCTYPE svg [<!-- " ]>`, "-->]>"),
    (`<!DOCTYPE svg [<?a " ]>`, "?>]>"),
  )
  expect find("{before}<path d='A'/>{after}<path d='B'/>") == "(B)"
}

test "nothing else is checked" {
  markup = each(
    "</a></b c>",
    "<a>it's < b & > c",
    "<>",
    "<!>",
    "<!->",
    "<![if a]>",
    "<a / b=''/ >",
    "<a b='<&'>",
  )
  expect find("{markup}<path d='A'/>") == "(A)"
}

test "a path can have a reference to white space, and no other" {
  (code, zeros) = (each(0..=300), each("", "0", "0".repeat(30)))
  for reference in [
    "&#{zeros}{code};",
    "&#x{zeros}{code.hex(1)};",
    "&#x{zeros}{code.hex(1).upper_ascii()};",
  ] {
    found = find("<path d='{reference}'/>")
    expect if code is 9 | 10 | 13 | 32 {
      found == "({reference})"
    } else {
      found.starts_with("bad_reference")
    }
  }
}

test "a reference has to be whole" {
  reference = each("&", "&;", "&#;", "&#x;", "&#10", "&#X0A;", "&#A;", "&# 10;", "&10;", "&amp;")
  expect find("<path d='{reference}'/>").starts_with("bad_reference")
}

test find {
  ""                    => "no_first_tag at the end"
  "\u{feff} \n"         => "no_first_tag at the end"
  "\u{feff} \t\r\n<a>"  => ""
  "M0 0"                => "no_first_tag at 0"
  " \u{feff}<a>"        => "no_first_tag at 1"
  "\u{feff}\u{feff}<a>" => "no_first_tag at 3"
  [0xef, 0xbb, '<']     => "no_first_tag at 2"
  "<a b>"               => "no_value at 4"
  "<a b/>"              => "no_value at 4"
  "<a b c=''>"          => "no_value at 5"
  "<a b= c>"            => "no_value at 6"
  "<path d=>"           => "no_value at 8"
}

test "a document can't end with an svg element open" {
  (name, other_name) = (each("svg", "svg:svg"), each("svg", "svg:svg"))
  for open in ["<{name}>", "<{name} a=''><{name}></{other_name}>", "</{other_name}><{name}>"] {
    expect find(open) == "open_svg at the end"
    expect find("{open}<{name}/></{other_name}>") == ""
  }
}

test "markup can't have a zero byte, or stop partway" {
  markup = each(
    "<a b = 'c' />",
    "</a>",
    "<path d='A'>",
    "<!-- a -->",
    "<![CDATA[a]]>",
    "<?a?>",
    "<!DOCTYPE a 'b' [<!ENTITY c 'd'><!-- e --><?f?>] >",
  )
  for at in 0..=markup.size {
    expect find(concat([markup[..at], [0], markup[at..]])) == "zero_byte at {at}"
    if 0 < at < markup.size { expect find(markup[..at]) == "unfinished at the end" }
  }
}
