fn split(text: Str) -> Text { words_in(text).map(word => text_of(word)).join(" ") }

expect split("Install the CLI, v2 or 1024!") == "install the cli 1024"
expect split("max_body http.Options don't utf8") == "max body http options don utf8"
expect split("") == "" and split("a to") == ""

// Length is counted in letters, and not in bytes.
expect split("éé ééé да ДОМ 検索 検索窓") == "ééé дом 検索窓"

// An accent is the same however it's encoded, and a mark belongs to the letter before it.
expect split("Cafe\u{301} CAFÉ हिन्दी ⚠\u{fe0f}Warning") == "café café हिन्दी warning"
expect split("ΟΔΟΣ οδος İzmir hy\u{ad}phen") == "οδοσ οδοσ izmir hyphen"

expect split("a".repeat(each(128, 129, 10_000)) + " next") == "a".repeat(128) + " next"

fn terms(word: Str) -> List<Text> { terms_of(word.char_list()).map(term => text_of(term)) }

expect terms("shard") == ["sha", "shar", "shard"]
expect terms("дома") == ["дом", "дома"]
expect terms("the") == ["the"] and terms(each("", "a", "to")).is_empty()

expect text_of(key_of("émoji".char_list())) == "émo"
