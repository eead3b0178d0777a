fn id_of(titles: [(Str, Str)]) -> Text {
  Site(Map.of(titles, ((path, title)) => (copy path, Page { title }))).id
}

expect id_of([("/a", "one"), ("/b", "two")]) == id_of([("/b", "two"), ("/a", "one")])
expect id_of([("/a", "one")]) != id_of([("/a", "two")])
expect id_of([("/a", "one")]) != id_of([("/b", "one")])
expect id_of([("/a", "one")]) != id_of([("/ao", "ne")])
