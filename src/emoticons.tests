// An emoticon's digit or letter is part of a picture. These tests call the real Python, with tables
// that list every digit and letter, so that one that's read by mistake has a sound.
import unicode
import ./samples { chars_with, read_aloud, sound_of }
import ./sounds { FinalSound }
import ./tables { Tables }

const mouths: List<Text> = ["0", "3", "o", "D", "P", "v", "w", "ω", "д", "ㅅ", "ㅁ", "０", "Ｏ"]

fn listing(words: [Text]) -> Tables {
  rows = words.map(word => "{word},별\n").join("")
  Tables { words: tables.parse_words("written,reading\n{rows}") }
}

fn with_alphabet() -> Tables {
  letters = "abcdefghijklmnopqrstuvwxyzωдㅅㅁㅠㅡ".char_list().map(char => "{char}")
  Tables { ..listing(letters + ["luna"]), digits: samples.tables().digits }
}

fn faces() -> List<Text> {
  var faces: List<Text> = [
    "0_0", "3_3", "T_T", "t__t", "o_O", "0_o", "o_0", "ㅠ_ㅠ", "ㅡ_ㅡ", "<3>",
  ]
  for mouth in mouths {
    for eyes in [":", ";", "=", ":-", ";-", ":'", "^^", ">_", "^_^", "-_-", "："] {
      faces.push(eyes + mouth)
    }

    for eye in ["^", "*", "+", "@", "=", "-", "~", "•", "°", "˘", "＾", "･"] {
      faces.extend(["{eye}{mouth}{eye}", "({eye}{mouth}{eye})"])
    }

    faces.extend([">{mouth}<", "≧{mouth}≦", "´{mouth}`"])
    if mouth is not "0" | "3" | "０" { faces.push("0{mouth}0") }
  }

  faces
}

const names: List<Text> = ["민지", "민준", "하늘 ", "Luna ", "민지2♡", "민지2 ", ""]

test "a name that ends in a face is queried, and the table can answer that" {
  (listed, name) = (with_alphabet(), each(names))
  for face in faces() {
    sound = sound_of(name + face, listed)
    expect (face, sound) is (_, :unlisted(_))
    if sound is :unlisted(word) {
      expect sound_of(name + face, listing([word])) == :known(:rieul)
    }
  }
}

test "the table can answer a word that begins like a face, since only a name has a frame" {
  word = each("@j-hope", "*-x.y", ">o<v")
  name = "민지{word}"
  expect sound_of(name, with_alphabet()) == :unlisted(word)
  expect sound_of(name, listing([word])) == :known(:rieul)
}

test "a typed heart is a decoration" {
  (listed, name) = (with_alphabet(), each(names + ["Luna", "Zxq", "20"]))
  for heart in ["<3", "</3", "<333", "<3<3", "＜３", "♡<3", "<3$"] {
    for tail in ["", "♡", " ~", "7️⃣"] {
      expect sound_of(name + heart + tail, listed) == sound_of(name, listed)
    }
  }
}

test "a typed heart directly before a letter is read as any other heart is" {
  (listed, start) = (with_alphabet(), each("", "민지", "Luna ", "★"))
  following: List<Text> = [
    "Luna", "Ｌｕｎａ<3", "Luna7", "Zxq", "Zxq공주", "K", "ㅠㅠ", "星", "Луна",
  ]
  for heart in ["<3", "</3", "<333", "<3<3", "＜３"] {
    for word in following + faces().filter(face => unicode.is_letter(face.char_list()[0])) {
      (typed, drawn) = ("{start}{heart}{word}", "{start}♡{word}")
      expect (word, read_aloud(typed, listed)) == (word, read_aloud(drawn, listed))
    }
  }
}

// Like any symbol, a heart doesn't end a word.
expect sound_of("Zxq<3Luna", with_alphabet()) == :unlisted("zxq<3luna")

// The letters that Unicode says to show as nothing are the Hangul fillers. U+2800 is the blank
// Braille pattern.
const blanks: List<Char> = chars_with("White_Space")
  + chars_with("Default_Ignorable_Code_Point").filter(unicode.is_letter)
  + ['\u{2800}']

test "any blank is read as a space, before, inside or after a heart, a face or an amount" {
  set_time_limit(120s)
  listed = with_alphabet()
  for ending in faces() + ["<3", "</3", "<3<3", "100$", "$100", "$1,000", "20°", "Luna7", "3.10"] {
    chars = ending.char_list().map(char => "{char}")
    for at in 0..=chars.size {
      (before, after) = ("민지" + chars[..at].join(""), chars[at..].join(""))
      expected = read_aloud("{before} {after}", listed)
      for blank in blanks {
        name = "{before}{blank}{after}"
        expect (name, read_aloud(name, listed)) == (name, expected)
      }
    }
  }
}

test "a number or an initial that's no face is still read" {
  (ending, expected) = each(
    ("-3", FinalSound.known(:consonant)),
    ("(3)", :known(:consonant)),
    ("★3★", :known(:consonant)),
    ("^32^", :known(:vowel)),
    ("<32", :known(:vowel)),
    ("<332", :known(:vowel)),
    ("<32K", :unlisted("32k")),
    (":2", :known(:vowel)),
    ("10_0", :known(:consonant)),
    ("_K", :known(:rieul)),
    (" J_K", :known(:rieul)),
    (":Luna", :known(:rieul)),
    ("^^ㅠㅠ", :unlisted("ㅠㅠ")),
    ("2️⃣K", :known(:rieul)),
    ("^o^Luna 2", :known(:vowel)),
    (":3.10", :unlisted("3.10")),
    ("<3.10", :unlisted("3.10")),
    ("<3:0", :unlisted(":0")),
    ("-3-2", :unlisted("3-2")),
    ("0.0.2", :unlisted("0.0.2")),
  )
  expect sound_of("민지{ending}", with_alphabet()) == expected
}
