import ../../share/jam_marks { Bracket, Suspicion }
import ./brackets { river }

// "1-3" says that the water is rising at point 1, and that there's no word from 2 or 3.
pub fn describe_notice(notice: Notice) -> Text { "{notice.rising}-{notice.last_silent}" }

fn notices_in(picture: Str, marked: [Bracket] = []) -> Text {
  marks = marked.map(bracket => Mark { bracket, suspicion: Suspicion { bracket } })
  notices_for(river(picture), marks).map(describe_notice).join(" ")
}

test "a notice names each unknown point, down to the next that's reporting or the river's end" {
  expect notices_in("-^??-?") == "1-3"
  expect notices_in("^?^^??") == "0-1 3-5"
}

test "there's no notice without rising water just above an unknown point" {
  expect notices_in(each("", "^", "-^", "^-?", "?^", "v??", "-??")) == ""
}

test "a mark takes a notice's place only if it covers the stretch just below the rising water" {
  expect notices_in("^?^?^?", [Bracket { upper: 2, lower: 4 }]) == "0-1 4-5"
}
