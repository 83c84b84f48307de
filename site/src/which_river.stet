// Whether a screen shows a practice or the real river. Every reply with points, reports or marks
// has `is_practice`, since one query can fail or come late while the others move on.
//
// A screen gives `PracticeBanner` its reply's `river()`. If it has several replies, it gives it
// `River.of_screen` of them all, and draws each only as that river's `keep` returns it.
import ../../share/places { PointList }
import ../../src/assignments { AssignmentList }
import ../../src/overview { Overview }
import ../../src/reports { LogPage }
import ../../src/timeline { Timeline }
import ../../src/whom_to_phone { WhomToPhone }

// It's `neither` for what shows nothing of any river.
pub type River = real | practice | neither

pub fn River.new(is_practice: Bool) -> River {
  if is_practice { :practice } else { :real }
}

// A river with real reports never becomes a practice, so going by the real replies can't hide a
// real jam.
pub fn River.of_screen(replies: [River]) -> River {
  if replies.has(:real) { return :real }
  if replies.has(:practice) { :practice } else { :neither }
}

// Returns none for a made-up reply on the real river's screen. Draw `NotUpToDate` in its place.
pub fn River.keep<T: RiverReply + Copy>(self, reply: T) -> T? {
  if self is :real and reply.river() is :practice { none } else { reply }
}

expect River.of_screen([:practice, :real, :neither]) == :real
expect River.of_screen([:neither, :practice]) == :practice

pub trait RiverReply { river(self) -> River }

pub Overview is RiverReply {
  fn river(self) -> River { River(@is_practice) }
}

pub Timeline is RiverReply {
  fn river(self) -> River { River(@is_practice) }
}

pub LogPage is RiverReply {
  fn river(self) -> River { River(@is_practice) }
}

pub WhomToPhone is RiverReply {
  fn river(self) -> River { River(@is_practice) }
}

// With no points, these two put nothing on the screen that could be real or made up.
pub PointList is RiverReply {
  fn river(self) -> River {
    if @points.is_empty() { :neither } else { River(@is_practice) }
  }
}

pub AssignmentList is RiverReply {
  fn river(self) -> River {
    if @rows.is_empty() { :neither } else { River(@is_practice) }
  }
}
