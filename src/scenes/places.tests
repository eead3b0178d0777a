// What's indexed of a page's HTML, and which anchor and heading a result has.
import server/scenarios
import /src/main { with_server }
import ./helpers { build_job, find, places_found, scored, upload_page }

with scenarios

test "a result links to the anchor on its heading's permalink" {
  with_server(() => {
    job = build_job()
    inside = """
      <h2 id="intro">Intro</h2><p>Welcome</p>
      <h2>Setup<a href="#setup" id="setup">#</a></h2><p>Install it</p>
      """
    upload_page(job, inside)
    expect places_found("install") == [("setup", "Setup")]
    expect places_found("welcome") == [("intro", "Intro")]

    legacy = `<h2>Setup<span><a href="#setup" id="setup">#</a></span><a id="old_setup"></a></h2>`
    upload_page(job, legacy)
    expect places_found("setup") == [("setup", "Setup")]

    before = `<p>Hello</p><a name="setup" href="#setup">§</a><h2>Setup</h2>`
    upload_page(job, before)
    expect places_found("setup") == [("setup", "Setup")]
  })
}

test "a section's first heading links to the section, even if there's text before it" {
  with_server(() => {
    job = build_job()
    method = `<section id="method.truncate"><a href="src">Source</a><h4>fn truncate</h4></section>`
    api = `<h5 id="examples">Examples</h5>` + method
    upload_page(job, api)
    expect places_found("truncate") == [("method.truncate", "fn truncate")]
    expect places_found("source") == [("examples", "Examples")]

    others = """
      <section id="s">Source<h3>Beta</h3><h3>Gamma</h3></section>
      <div id="d">Source<h3>Delta</h3></div>
      """
    upload_page(job, others)
    for term in ["beta", "gamma", "delta"] { expect places_found(term) == [("s", "Beta")] }
  })
}

test "a section's id is its heading's last choice, and isn't one if the page used it earlier" {
  with_server(() => {
    job = build_job()
    nearer = `<section id="s">Source<a id="t"></a><h3>Beta</h3></section>`
    upload_page(job, nearer)
    expect places_found("beta") == [("t", "Beta")]

    used = `<h2 id="s">Alpha</h2><section id="s">Source<h3>Beta</h3></section>`
    upload_page(job, used)
    expect places_found("beta") == [("s", "Alpha")]
  })
}

test "a result doesn't link to an id that its page used earlier" {
  with_server(() => {
    job = build_job()
    outside = """
      <div id="search">Find</div>
      <main><h2 id="intro">Intro</h2><h2 id="search">Search</h2></main>
      """
    upload_page(job, outside)
    expect places_found("search") == [("intro", "Intro")]
    expect places_found("find").is_empty()

    menu = `<nav><a id="setup" href="/">Home</a></nav><h2 id="setup">Setup<a id="other"></a></h2>`
    upload_page(job, menu)
    expect places_found("setup") == [("other", "Setup")]

    unused =
      `<template><p id="setup">Hi</p></template><h2 id="setup">Setup</h2><nav id="setup"></nav>`
    upload_page(job, unused)
    expect places_found("setup") == [("setup", "Setup")]
  })
}

test "a result doesn't link to a name that a later element has as its id" {
  with_server(() => {
    page = """
      <h2 id="intro">Intro</h2><h2><a name="search"></a>Search</h2>
      <footer><input id="search"></footer>
      """
    upload_page(build_job(), page)
    expect places_found("search") == [("intro", "Intro")]
  })
}

test "a result doesn't link to a picture, a part of one or a hidden input" {
  page = each(
    `<h2><svg><defs><clipPath id="clip0"/></defs></svg>Setup<a id="setup"></a></h2>`,
    `<p>Hello</p><section id="setup"><svg id="sheet"><symbol id="icon"></symbol></svg><h2>Setup</h2></section>`,
    `<p>Hello</p><a id="setup"></a><input type="HIDDEN" id="token"><h2>Setup</h2>`,
    `<p>Hello</p><input type="checkbox" id="setup"><h2>Setup</h2>`,
  )
  with_server(() => {
    upload_page(build_job(), page)
    expect places_found("setup") == [("setup", "Setup")]
  })
}

test "a result doesn't link into a picture that's in a paragraph and holds HTML" {
  with_server(() => {
    box = "<foreignObject><div>Box</div></foreignObject>"
    picture = `<svg>` + box + `<defs><clipPath id="clip0"></clipPath></defs></svg>`
    page = `<h1 id="intro">Intro</h1><p>` + picture + "</p><h2>Install</h2>"
    upload_page(build_job(), page)
    expect places_found("install") == [("intro", "Intro")]
  })
}

test "a menu isn't indexed, even if it has a picture that holds HTML" {
  page = each(
    `<p role="navigation"><svg><foreignObject><div>Box</div></foreignObject></svg> menu</p>After`,
    `<ul><li role="navigation"><svg><foreignObject><li>Box</li></foreignObject></svg> menu</li></ul>After`,
  )
  with_server(() => {
    upload_page(build_job(), page)
    expect places_found("menu").is_empty() and places_found("box").is_empty()
    expect places_found("after") == [("", "")]
  })
}

test "a role counts only if it's exactly main or navigation" {
  with_server(() => {
    page = `<div role="Navigation">alpha</div><div role="navigation menu">beta</div>`
      + `<div role="Main">gamma</div><div role="navigation">delta</div>`
    upload_page(build_job(), page)
    for term in ["alpha", "beta", "gamma"] { expect scored(term) == ["/p# 209"] }
    expect find("delta").is_empty()
  })
}

test "an id in a picture still counts as used" {
  with_server(() => {
    page = """
      <h2 id="intro">Intro</h2><p>Hello</p>
      <svg><symbol id="setup"></symbol></svg><h2 id="setup">Setup</h2>
      """
    upload_page(build_job(), page)
    expect places_found("setup") == [("intro", "Intro")]
  })
}

test "a result shows its heading without a permalink's sign, but with any other link's text" {
  with_server(() => {
    job = build_job()
    signs = """
      <h2 id="a">Setup<a href="#a">&#xF0C1;</a></h2>
      <h2 id="b">Setup <a href="#b"><span>#</span></a></h2>
      """
    upload_page(job, signs)
    expect places_found("setup") == [("a", "Setup"), ("b", "Setup")]

    upload_page(job, `<h2 id="c"><a href="#c">Using C#</a></h2>`)
    expect places_found("using") == [("c", "Using C#")]
  })
}
