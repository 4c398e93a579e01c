// What a filter makes of the sessions: the counts, and the lists that the player browses.
import ./case { Session }
import ./sequence { Step, contains, matches }

// Of the crashed sessions, or of the clean ones: how many there are, and how many match.
pub data Count { matching: Size, total: Size }
pub data Tally { crashed: Count, clean: Count }

pub fn tally(sessions: [Session], filter: [Step]) -> Tally {
  claim result.crashed.matching
    == sessions.count(each => each.crashed and contains(each.actions, filter))
  claim result.clean.matching
    == sessions.count(each => not each.crashed and contains(each.actions, filter))
  claim result.crashed.total == sessions.count(each => each.crashed)
  claim result.clean.total == sessions.count(each => not each.crashed)

  Tally {
    crashed: count(sessions, filter, crashed: true),
    clean: count(sessions, filter, crashed: false),
  }
}

fn count(sessions: [Session], filter: [Step], crashed: Bool) -> Count {
  Count {
    matching: sessions.count(
      session => session.crashed == crashed and matches(filter, session.actions)
    ),
    total: sessions.count(session => session.crashed == crashed),
  }
}

pub fn Tally.missed_crashes(self) -> Size { @crashed.total - @crashed.matching }

// The unexplained sessions are the ones that would disprove the filter as a report.
pub table Shelf | title: Str {
  matching      | "Matching"
  left_out      | "Left out"
  unexplained   | "Unexplained"
  crashes       | "Crashes"
}

pub fn Shelf.next(self) -> Shelf { Shelf.all[(Int(self) + 1) % Shelf.all.size] }

fn Shelf.holds(self, session: Session, filter: [Step]) -> Bool {
  match self {
    :matching => matches(filter, session.actions)
    :left_out => not matches(filter, session.actions)
    :unexplained => session.contradicts(filter)
    :crashes => session.crashed
  }
}

// Returns the indexes of the sessions on this shelf, newest first.
pub fn Shelf.listing(self, sessions: [Session], filter: [Step]) -> List<Size> {
  claim every index in result { index < sessions.size }
  claim every index, session in sessions { result.has(index) == belongs(session, self, filter) }
  claim every row in 1..result.size { result[row - 1] > result[row] }
  claim result.size == sessions.count(session => belongs(session, self, filter))

  var indexes = List<Size>()
  for index, session in reverse sessions {
    if @holds(session, filter) { indexes.push(index) }
  }

  indexes
}

pub spec fn belongs(session: Session, shelf: Shelf, filter: [Step]) -> Bool {
  has_steps = contains(session.actions, filter)
  match shelf {
    :matching => has_steps
    :left_out => not has_steps
    :unexplained => if session.crashed { not has_steps } else { has_steps }
    :crashes => session.crashed
  }
}

// Each list is as long as the counts above it say.
pub proof fn lists_agree_with_counts(sessions: [Session], filter: [Step]) {
  spec counts = tally(sessions, filter)
  claim Shelf.matching.listing(sessions, filter).size
    == counts.crashed.matching + counts.clean.matching
  claim Shelf.left_out.listing(sessions, filter).size
    == counts.missed_crashes() + counts.clean.total - counts.clean.matching
  claim Shelf.unexplained.listing(sessions, filter).size
    == counts.missed_crashes() + counts.clean.matching
  claim Shelf.crashes.listing(sessions, filter).size == counts.crashed.total
}
