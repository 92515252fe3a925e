import ./glyphs { Glyphs }

fn words_of(text: Str) -> List<Text> { split(Glyphs.of_nickname(text)).map(word => text_of(word)) }

expect words_of("★민지 팬★") == ["민지", "팬"]
expect words_of("♡Luna공주7~") == ["luna", "공주", "7"]
expect words_of("Dark_Moon (2NE1)") == ["dark", "moon", "2ne1"]
expect words_of("Ke$ha Tom's 1,000") == ["ke$ha", "tom's", "1,000"]
expect words_of("민지-Luna") == ["민지", "luna"]
expect words_of("Luna\u{2800}Moon 1\u{2800}2") == ["luna", "moon", "1", "2"]
expect words_of(each("", " ", "♡_♡")).is_empty()
