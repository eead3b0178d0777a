fn split(text: Str) -> Text { words_in(text).map(word => text_of(word.whole)).join(" ") }

expect split("Install the CLI, v2 or 1024!") == "install the cli 1024"
expect split("max_body http.Options don't utf8") == "max body http options don utf8"
expect split("") == "" and split("a to") == ""

// Length is counted in letters, and not in bytes.
expect split("éé ééé да ДОМ 検索 検索窓") == "ééé дом 検索窓"

// An accent is the same however it's encoded, and a mark belongs to the letter before it.
expect split("Cafe\u{301} CAFÉ हिन्दी ⚠\u{fe0f}Warning") == "café café हिन्दी warning"
expect split("ΟΔΟΣ οδος İzmir hy\u{ad}phen") == "οδοσ οδοσ izmir hyphen"

expect split("a".repeat(each(128, 129, 10_000)) + " next") == "a".repeat(128) + " next"

fn parts(text: Str) -> Text {
  words_in(text).flat_map(word => word.parts.map(part => text_of(part))).join(" ")
}

expect parts("readFile XMLHttpRequest utf8Decode") == "read file xml http request utf8 decode"
expect parts("getURLs toJSON aBcD") == "get json"
expect parts(each("file", "File", "FILE", "sha256sum", "max_body")) == ""
expect parts("überGröße ΝέαΟΔΟΣ abc٣Def") == "über größe νέα οδοσ abc٣ def"

// Words are divided after NFC, and without their soft hyphens.
expect parts("cafe\u{301}Noir read\u{ad}File") == "café noir read file"

// Only Lu, Ll and Nd count. These have an Lt, an Nl, an No, an Lo twice and a mark.
expect parts(each("abcǅef", "abcⅧef", "abc²Def", "abcªDef", "検索窓File", "abq\u{301}Def")) == ""

test "only a word's first 128 letters are divided" {
  expect parts("a".repeat(125) + "Bcdef") == "a".repeat(125) + " bcd"
  expect parts("a".repeat(126) + "Bcdef") == "a".repeat(126)
  expect parts("a".repeat(128) + "Bcdef") == ""
  expect parts("A".repeat(127) + "bcdef") == "a".repeat(126)
  expect parts("A".repeat(128) + "bcdef") == ""
}

fn terms(word: Str) -> List<Text> { terms_of(word.char_list()).map(term => text_of(term)) }

expect terms("shard") == ["sha", "shar", "shard"]
expect terms("дома") == ["дом", "дома"]
expect terms("the") == ["the"] and terms(each("", "a", "to")).is_empty()

expect text_of(key_of("émoji".char_list())) == "émo"

expect is_key(each("key", "404", "дом", "हिन").char_list())
expect not is_key(each("", "ke", "keys", "Key", "k-y", "\u{301}ab").char_list())

test "any character that's kept in a word is accepted in a key" {
  for code in 0..0x110000 {
    char = Char.of(u32(code)) else continue
    for word in words_in("{char}{char}{char} aa{char} aa{char}aa") {
      expect word.keys().all(key => is_key(key))
    }
  }
}
