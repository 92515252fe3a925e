"""The Python side of glyphs.stet."""
import re
import unicodedata

from stet import Ending, Glyph, Kind

FINAL_RIEUL = "\N{HANGUL JONGSEONG RIEUL}"

DECORATIONS = (Kind.gap, Kind.ornament)

# Keycaps such as 1️⃣, and the few other emoji that Unicode builds on a digit or a letter.
LETTERED_EMOJI = re.compile(
    "([0-9#*]\ufe0f?\u20e3|[\u2139\u24c2\u3297\u3299\U0001f170\U0001f171\U0001f17e\U0001f17f]\ufe0f)"
)

# The Hangul fillers and the empty Braille pattern look blank, though Unicode calls them letters and a symbol.
BLANK = re.compile(r"[\s\u115f\u1160\u3164\u2800]")

# Symbols that a reader would say, or that stand for a sound.
SPOKEN_SYMBOL = re.compile(
    "[%‰‱\u0609\u060a\u066a℃℉"  # percentages and temperatures
    "₨\ufdfc℀℁℅℆№℠℡℻"  # abbreviations
    "\u249c-\u24e9\u3196-\u319f\u3200-\u327e\u3280-\u33ff"  # letters in circles, brackets or squares, and units
    "\U0001f110-\U0001f189\U0001f190\U0001f200\U0001f210-\U0001f219\U0001f21b-\U0001f22e"  # more, but not emoji
    "\U0001f230\U0001f231\U0001f23b-\U0001f248"
    "\u2e80-\u2fd5"  # radicals, which look just like hanja
    "\N{REPLACEMENT CHARACTER}]"  # a character that was lost on the way here
)

# Marks that belong to no alphabet, such as underlines and variation selectors.
GENERIC_MARK = re.compile(
    "[\u0300-\u036f\u0488\u0489\u1ab0-\u1aff\u1dc0-\u1dff\u20d0-\u20ff\ufe00-\ufe2f\U000e0100-\U000e01ef]"
)

# The rest of what Unicode says to show as nothing, which unicodedata calls marks or unassigned.
INVISIBLE = re.compile("[\u17b4\u17b5\u180b-\u180f\u2065\ufff0-\ufff8\U000e0000-\U000e0fff]")

# unicodedata calls an emoji unassigned if it's newer than Python, as 🩷 is for 3.11.
EMOJI_BLOCKS = re.compile("[\U0001f000-\U0001faff]")

# What follows is searched for in the glyphs' plain text, as searched_text gives it.
WORD_PART = r"[^\W_가-힣]"
TYPED_HEART = "</?3+"
MOUTH = "[03a-zα-ωа-яㄱ-ㅣ]"
EYES = "(?:[:;=^>*+@°•・˘´≧]|-_-)[-_']?"  # with or without a nose
FACE_LIKE_HEART = "<3>"
FACES = [
    f"{FACE_LIKE_HEART}|-{MOUTH}-|~{MOUTH}~",  # These need both sides, or -3 would be a face.
    f"{EYES}{MOUTH}",  # :D, ^0^ and >_o
    f"(?<!{WORD_PART})(?:(?P<eye>{MOUTH})_+(?P=eye)|[0o](?:_|(?![03]){MOUTH})[0o])",  # T_T and 0ㅅ0
]

# These signs are spoken next to a number, and are decorations anywhere else.
CURRENCIES = "".join(char for char in map(chr, range(0x20000)) if unicodedata.category(char) == "Sc")
AMOUNTS = [f"[0-9][{CURRENCIES}°]", f"[{CURRENCIES}°][0-9]+(?:[.,][0-9]+)*"]

# This leaves alone a word that goes on, as in :Luna, and a number, as in :3.10.
ENDS_HERE = rf"(?!{WORD_PART}|(?:(?!{TYPED_HEART})[^\w\s])*[0-9])"

FACE_OR_AMOUNT = re.compile(f"(?:{'|'.join(FACES + AMOUNTS)}){ENDS_HERE}")

# A heart's 3 joins a number only directly, as in <32, or as in <3.7 and <3,000.
HEART = re.compile(f"(?!{FACE_LIKE_HEART}{ENDS_HERE}){TYPED_HEART}(?![.,]?[0-9])")


def syllable_ending(syllable):
    _initial, _vowel, *final = unicodedata.normalize("NFD", syllable)
    if not final:
        return Ending.vowel
    return Ending.rieul if final == [FINAL_RIEUL] else Ending.consonant


def plain_form(char):
    """Turns Ｌ or 𝓛 into l, and ＄ into $. A mark stays a mark, and a lone jamo doesn't join its neighbors."""
    style, _, base = unicodedata.decomposition(char).partition(" ")
    if style in ("<wide>", "<narrow>", "<small>", "<font>"):
        return plain_form(chr(int(base, 16)))
    if unicodedata.combining(char) or unicodedata.name(char, "").startswith("HANGUL"):
        return char
    letters = unicodedata.normalize("NFKC", char)
    return (letters if char.isalpha() and letters.isalpha() else char).casefold()


def plain_text(text):
    """Composes the text a second time, since an accent only joins its letter in the plain font."""
    return unicodedata.normalize("NFC", "".join(map(plain_form, unicodedata.normalize("NFC", text))))


def is_in_spelling(mark, previous):
    """In Thai or Hindi, dropping a mark would make another word. After another alphabet, it's a decoration."""
    if previous is None or previous.kind != Kind.letter or GENERIC_MARK.match(mark):
        return False
    alphabet, _, _ = unicodedata.name(previous.text, "").partition(" ")
    return alphabet in unicodedata.name(mark)


def glyph_of(char, previous):
    category = unicodedata.category(char)
    if "가" <= char <= "힣":
        return Glyph(Kind.syllable(syllable_ending(char)), char)
    if BLANK.match(char):
        return Glyph(Kind.gap, " ")
    if char == "_":
        return Glyph(Kind.gap, char)
    if category in ("Cc", "Cf") or (category in ("Mn", "Cn") and INVISIBLE.match(char)):
        return None
    if category.startswith("M"):
        return Glyph(Kind.letter, char) if is_in_spelling(char, previous) else None
    if "0" <= char <= "9":
        return Glyph(Kind.digit, char)
    if category.startswith("L") or SPOKEN_SYMBOL.match(char):
        return Glyph(Kind.letter, char)
    if category.startswith(("P", "S")) or (category == "Cn" and EMOJI_BLOCKS.match(char)):
        return Glyph(Kind.ornament, char)

    # What's left, such as ② or Ⅱ, may have a sound, so it mustn't be skipped.
    return Glyph(Kind.letter, char)


def emoji_glyph(emoji):
    """A keycap may be typed without its variation selector."""
    return Glyph(Kind.ornament, emoji[0] + "\ufe0f" + emoji[1:].removeprefix("\ufe0f"))


def lone_glyphs(text):
    """These take no account of hearts, faces or amounts."""
    glyphs = []
    for piece in LETTERED_EMOJI.split(text):
        if LETTERED_EMOJI.match(piece):
            glyphs.append(emoji_glyph(piece))
            continue
        for char in plain_text(piece):
            if glyph := glyph_of(char, glyphs[-1] if glyphs else None):
                glyphs.append(glyph)
    return glyphs


def searched_text(glyphs):
    """Has one character for each glyph, so # stands in for an emoji that's made of several."""
    return "".join([glyph.text if len(glyph.text) == 1 else "#" for glyph in glyphs])


def set_kind(glyphs, start, text, kind):
    for at, char in enumerate(text, start):
        glyphs[at] = Glyph(kind, char)


def mark_hearts(glyphs, searched):
    """Makes each typed heart a decoration, and returns the spans that are left around them."""
    spans, start = [], 0
    while heart := HEART.search(searched, start):
        set_kind(glyphs, heart.start(), heart[0], Kind.ornament)
        spans.append((start, heart.start()))
        start = heart.end()
    spans.append((start, len(searched)))
    return spans


def frame_size(glyphs):
    """The symbols that open a name are a frame if a Latin letter comes next, as in *I love Day6*."""
    size = 0
    while size < len(glyphs) and glyphs[size].kind in DECORATIONS:
        size += 1
    if not (0 < size < len(glyphs) and "a" <= glyphs[size].text <= "z"):
        return 0

    # They may be a face's eyes instead: in =D♡, in :D 소라 and in ^o^소라.
    last_symbol, rest = glyphs[size - 1].text, glyphs[size + 1 :]
    if all(glyph.kind in DECORATIONS for glyph in rest):
        return 0
    if last_symbol in (":", ";") or last_symbol == rest[0].text:
        return 0
    return size


def glyphs_of(text, may_have_frame):
    glyphs = lone_glyphs(text)
    searched = searched_text(glyphs)
    spans = mark_hearts(glyphs, searched)
    frame = frame_size(glyphs) if may_have_frame else 0

    # A face or an amount is one word, so that no part of it is read alone. Each span is searched by
    # itself, or the 3 of <3T_T would keep T_T from being a face.
    for start, end in spans:
        if start < frame:
            start = frame
        for found in FACE_OR_AMOUNT.finditer(searched[start:end]):
            set_kind(glyphs, start + found.start(), found[0], Kind.letter)
    return glyphs


def of_nickname(text):
    return glyphs_of(text, may_have_frame=True)


def of_text(text):
    return glyphs_of(text, may_have_frame=False)
