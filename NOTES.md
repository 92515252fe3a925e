# Notes

## Open questions
The spec doesn't settle these. Each says what the program does for now.

- **Are ㅋㅋ, ㅠㅠ and faces made of letters, such as T_T or ෆ, decorations?** A performer may read them
  out, so they count as words. A name that ends in one is queried unless the words table lists it.
- **Are + and # ever read out, as in C++?** They count as decorations. The fan's `reading` overrides that.
- **What makes two rows the same fan?** Their `id`. Two fans may share a nickname, and both are thanked.
- **Should a name be queried if only its beginning is unknown, as in Zxq공주?** It goes in the script,
  since its particle is certain.

## Rules that always hold
1. Every fan appears exactly once, in the script or in the query list.
2. A fan's nickname is spelled just as they submitted it.
3. The particle after a name fits the name's final sound.
4. Decorations at the end of a name never change its particle.
5. A name whose final sound is unknown is queried, and never given a guessed one.
6. A segment never runs over its time, unless it's a single line that's too long for any segment.
