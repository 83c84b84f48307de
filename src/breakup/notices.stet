// Where water is rising above silence, so that a jam could be there with nobody to see it.
import ../../share/jam_marks { Mark }
import ../../share/sightings { Water }
import ./brackets { is_silent_between, next_reporting }

// The water is rising at one point, and those after it are unknown, through `last_silent`.
pub data Notice { rising: Size, last_silent: Size } where rising < last_silent

spec fn is_due(waters: [Water?], marks: [Mark], notice: Notice) -> Bool {
  notice.last_silent < waters.size
    and waters[notice.rising] == :rising
    and is_silent_between(waters, notice.rising, notice.last_silent + 1)
    and (notice.last_silent == waters.size - 1 or waters[notice.last_silent + 1] is not none)
    and every mark in marks {
      notice.rising < mark.bracket.upper or mark.bracket.lower < notice.rising + 1
    }
}

// These are just the notices that are due, once each, going downstream.
pub spec fn are_notices_for(waters: [Water?], marks: [Mark], notices: [Notice]) -> Bool {
  (every notice: Notice { notices.has(notice) == is_due(waters, marks, notice) })
    and every i in 1..notices.size { notices[i - 1].rising < notices[i].rising }
}

pub fn notices_for(waters: [Water?], marks: [Mark]) -> List<Notice> {
  claim are_notices_for(waters, marks, result)
  claim every below in 1..waters.size {
    if waters[below - 1] == :rising and waters[below] is none {
      (any mark in marks { mark.bracket.upper < below <= mark.bracket.lower })
        or any notice in result { notice.rising == below - 1 }
    }
  }

  var found = List<Notice>()
  for rising, water in waters {
    invariant every notice: Notice {
      found.has(notice) == (notice.rising < rising and is_due(waters, marks, notice))
    }

    if water != :rising { continue }
    if marks.any(mark => mark.bracket.upper <= rising < mark.bracket.lower) { continue }
    last_silent = (next_reporting(waters, rising) else waters.size) - 1
    if last_silent > rising { found.push(Notice { rising, last_silent }) }
  }

  found
}
