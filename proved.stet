// How the answers on a second clock compare with those on the logbook's own.

import zone { Zone }
import ./core/solving
import ./timestamps {
  Allowance, Logbook, OffCalendar, Problem, complete, complete_on, complete_with_slips,
  complete_with_slips_on,
}

// Only the limit on readings, and the ends of the calendar, depend on the clock for the answers.
// Any other problem is the same on both, and `identical` compares a run's place too.
pub proof fn problems_are_kept(book: Logbook, clock: Zone, problem: Problem) {
  require problem is not :too_many_alternatives(_)
  claim (complete_on(book, clock) fails Problem(theirs) and identical(theirs, problem))
    == (complete(book) fails Problem(own) and identical(own, problem))
}

pub proof fn problems_are_kept_with_slips(
  book: Logbook,
  max_slips: Allowance,
  clock: Zone,
  problem: Problem,
) {
  require problem is not :too_many_alternatives(_)
  claim (complete_with_slips_on(book, max_slips, clock) fails Problem(theirs)
      and identical(theirs, problem))
    == (complete_with_slips(book, max_slips) fails Problem(own) and identical(own, problem))

  solving.carrying_on_fails_alike(book, max_slips, clock, problem)
}

pub proof fn slips_and_suspects_are_kept(book: Logbook, max_slips: Allowance, clock: Zone) {
  claim if complete_with_slips(book, max_slips) returns own
      and complete_with_slips_on(book, max_slips, clock) returns theirs {
    theirs.slips == own.slips
      and theirs.answers.size == own.answers.size
      and every record, answer in own.answers {
        (theirs.answers[record] is :suspect(_)) == (answer is :suspect(_))
      }
  }
}

pub proof fn own_clock_changes_nothing(book: Logbook) {
  claim if complete(book) returns own {
    complete_on(book, book.clock) returns theirs and identical(theirs, own)
  }

  claim if complete(book) fails Problem(own) {
    complete_on(book, book.clock) fails Problem(theirs) and identical(theirs, own)
  }
}

pub proof fn own_clock_changes_nothing_with_slips(book: Logbook, max_slips: Allowance) {
  claim if complete_with_slips(book, max_slips) returns own {
    complete_with_slips_on(book, max_slips, book.clock) returns theirs and identical(theirs, own)
  }

  claim if complete_with_slips(book, max_slips) fails Problem(own) {
    complete_with_slips_on(book, max_slips, book.clock) fails Problem(theirs)
      and identical(theirs, own)
  }

  if complete_with_slips(book, max_slips) fails Problem(own) {
    solving.carrying_on_fails_alike(book, max_slips, book.clock, own)
  }
}
