expect ending_of(each("가", "지", "희")) == :vowel
expect ending_of(each("갈", "늘", "힐")) == :rieul
expect ending_of(each("각", "준", "닭", "곬", "힣")) == :consonant
expect ending_of(each("", "abc", "ㄹ", "星", "민지", "\u{abff}", "\u{d7a4}", "🩷")) is none
