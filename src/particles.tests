// Returns the particle's forms after 민지, 하늘 and 민준.
fn forms(pair: Str) -> Text {
  particle = Particle.from_pair(pair) else panic("{pair} is a particle")
  "민지{particle.after(:vowel)} 하늘{particle.after(:rieul)} 민준{particle.after(:consonant)}"
}

expect forms("이/가") == "민지가 하늘이 민준이"
expect forms("은/는") == "민지는 하늘은 민준은"
expect forms("을/를") == "민지를 하늘을 민준을"
expect forms("과/와") == "민지와 하늘과 민준과"
expect forms("이랑/랑") == "민지랑 하늘이랑 민준이랑"
expect forms("아/야") == "민지야 하늘아 민준아"
expect forms("이여/여") == "민지여 하늘이여 민준이여"
expect forms("으로/로") == "민지로 하늘로 민준으로"
expect forms("이나/나") == "민지나 하늘이나 민준이나"
expect forms("이라/라") == "민지라 하늘이라 민준이라"
expect forms("이에요/예요") == "민지예요 하늘이에요 민준이에요"
expect forms("이야/야") == "민지야 하늘이야 민준이야"
expect forms("이었/였") == "민지였 하늘이었 민준이었"
expect forms("이/") == "민지 하늘이 민준이"

test "a pair may be written in either order" {
  particle = each(Particle.all)
  expect Particle.from_pair("{particle.after_vowel}/{particle.after_consonant}") == particle
}

test "anything else isn't a particle" {
  expect Particle.from_pair(each("", "/", "이", "이/를", "이/가/는")) is none
}
