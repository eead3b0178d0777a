fn split(text: Str) -> Text { words_in(text).map(word => text_of(word)).join(" ") }

expect split("Install the CLI, v2 or 1024!") == "install the cli 1024"
expect split("max_body http.Options don't utf8") == "max body http options don utf8"
expect split("") == "" and split("a to") == ""

// Length is counted in letters, and not in bytes.
expect split("éé ééé да ДОМ 検索 検索窓") == "ééé дом 検索窓"

// An accent is the same however it's encoded, and a mark belongs to the letter before it.
expect split("Cafe\u{301} CAFÉ हिन्दी ⚠\u{fe0f}Warning") == "café café हिन्दी warning"
expect split("ΟΔΟΣ οδος İzmir hy\u{ad}phen") == "οδοσ οδοσ izmir hyphen"

expect split("a".repeat(each(128, 129, 10_000)) + " next") == "a".repeat(128) + " next"

fn terms(word: Str) -> List<Text> { terms_of(word.char_list()).map(term => text_of(term)) }

expect terms("shard") == ["sha", "shar", "shard"]
expect terms("дома") == ["дом", "дома"]
expect terms("the") == ["the"] and terms(each("", "a", "to")).is_empty()

expect text_of(key_of("émoji".char_list())) == "émo"

expect is_key(each("key", "404", "дом", "हिन").char_list())
expect not is_key(each("", "ke", "keys", "Key", "k-y", "\u{301}ab").char_list())

test "any character that's kept in a word is accepted in a key" {
  for code in 0..0x110000 {
    char = Char.of(u32(code)) else continue
    for word in words_in("{char}{char}{char} aa{char}") { expect is_key(key_of(word)) }
  }
}
