fn written(source: Str) -> Text {
  nested(source).tokens
    .map(token => match token {
      :start(tag) => "<{tag.name}>"
      :end(name) => "</{name}>"
      :text(text) => copy text
      :comment(_) => ""
    })
    .join("")
}

test written {
  // An element ends with its parent, or with the page.
  "<div><nav>a</div>b"                => "<div><nav>a</nav></div>b"
  "<main><h2><b>a"                    => "<main><h2><b>a</b></h2></main>"
  "<h2>a</h3>b"                       => "<h2>a</h2>b"
  "<svg><g/><title>a</svg><svg/>b"    => "<svg><g></g><title>a</title></svg><svg></svg>b"

  // Some end at a sibling, but not at an element inside a list or a table of their own.
  "<p>a<b>b<hr>c"                     => "<p>a<b>b</b></p><hr>c"
  "<p><button><div>a"                 => "<p><button><div>a</div></button></p>"
  "<li><div>a<li>b<ul><li>c"          => "<li><div>a</div></li><li>b<ul><li>c</li></ul></li>"
  "<h2>a<h3>b<b><h4>c"                => "<h2>a</h2><h3>b<b><h4>c</h4></b></h3>"
  "<button><div>a<button>b"           => "<button><div>a</div></button><button>b</button>"
  "<dt>a<dd>b<dt>c"                   => "<dt>a</dt><dd>b</dd><dt>c</dt>"
  "<table><td><nav>a<th>b<tr>"        => "<table><td><nav>a</nav></td><th>b</th><tr></tr></table>"
  "<table><thead><tr><tbody>"         => "<table><thead><tr></tr></thead><tbody></tbody></table>"
  "<table><td><table><td>a"           => "<table><td><table><td>a</td></table></td></table>"

  // An end tag is ignored if nothing's open for it, or something firmer is in the way.
  "a</div>b</p>c</br>d"               => "ab c d"
  "<b><nav>a</b>b</nav>"              => "<b><nav>ab</nav></b>"
  "<li><ul></li>a"                    => "<li><ul>a</ul></li>"
  "<div><table></div>a"               => "<div><table>a</table></div>"
  "<div><td></div>a"                  => "<div><td></td></div>a"
  "<div><template></div>a</template>" => "<div><template>a</template></div>"
  "<body><nav></body>a"               => "<body><nav></body>a</nav>"

  // Only a table's tags end a picture from inside its HTML, until the page tries to end it.
  "<table><td><svg><desc><td>a"       => "<table><td><svg><desc></desc></svg></td><td>a</td></table>"
  "<table><svg><desc></table>a"       => "<table><svg><desc></desc></svg></table>a"
  "<nav><svg><desc></nav>a"           => "<nav><svg><desc>a</desc></svg></nav>"
  "<nav><svg><desc><p></svg></nav>a"  => "<nav><svg><desc><p></p></desc></svg></nav>a"

  // A link's tags stay as they are.
  "<p><a>a</p>b</a>"                  => "<p><a>a</p>b</a>"
  "<a><h2>a</a>b</h2>"                => "<a><h2>a</a>b</h2>"
}

type Name = div | p | span | h2 | h3 | li | ul | td | tr | table | template | svg | title | hr

type Piece = start(Name) | self_closing(Name) | end(Name) | text

test "any tags come out properly nested, with all of the text" (drawn: List<Piece>) {
  source = drawn
    .map(piece => match piece {
      :start(it) => "<{it.name}>"
      :self_closing(it) => "<{it.name}/>"
      :end(it) => "</{it.name}>"
      :text => "x"
    })
    .join("")

  var open = List<Text>()
  for token in nested(source).tokens {
    if token is :start(tag) and tag.name != "hr" { open.push(tag.name) }
    if token is :end(name) { expect open.pop() == name }
  }

  expect open.is_empty() and written(source).count("x") == drawn.count(it => it is :text)
}

type Html = p | div | span | h2 | ul | li | dd | dt | button | nav
type Few<T> = List<T> where it.size <= 4

fn start_tags(names: [Html]) -> Text { names.map(it => "<{it.name}>").join("") }

test "HTML inside a picture or a formula is nested as if it were alone, and ends nothing around it" (
  around: Few<Html>,
  inside: Few<Html>,
  stray: Html,
) {
  (root, holder) = each(("svg", "foreignobject"), ("svg", "desc"), ("svg", "title"), ("math", "mi"))
  source = "{start_tags(around)}<{root}><{holder}>HELD</{holder}></{root}>after"
  held = "</{stray.name}>{written(start_tags(inside))}"
  expect written(source.replace("HELD", held)) == written(source).replace("HELD", written(held))
}

// If each end tag searched the open elements, this would take billions of steps.
test "a page of end tags that close nothing takes no longer than its size warrants" {
  source = "<b>" + "<div>".repeat(50_000) + each("</b>", "</ul>").repeat(50_000)
  expect nested(source).tokens.size == 100_002
}
