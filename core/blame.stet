// Says which records to blame for a contradiction, by choosing the periods to judge them in.

import ./bounds
import ./conflicts { needs_both_ends }
import ./fitting { Fitter }
import ./logbook { Logbook, forever }
import ./narrowing
import ./partial { Partial, one_day }
import ./problem { Problem, Run }
import ./spans { Span, calendar }

const one_year = 366 * one_day

// Returns the run to blame, with its place. The logbook has to have a contradiction.
pub fn run_with_place(book: Logbook) -> Run fails Problem {
  proved require book.is_well_formed() and bounds.is_impossible(book)
  claim never panics
  claim if fails {
    fails :contradiction(run) and is_to_blame(book, run) and has_its_place(book, run)
  }

  claim if succeeds { is_to_blame(book, result) and has_its_place(book, result) }

  proof runs_miss_the_period(book)
  run = conflicting_run(book)
  if run.first == run.last { return run }
  period = allowed_period(book) else return run

  run.with_place(conflicts.place_in(Fitter.within(book, period), run))
}

// The place is the part of the run that doesn't fit in the period, and needs both its ends for
// that.
pub spec fn has_its_place(book: Logbook, run: Run) -> Bool {
  Run { first, last, .. } = run.place()

  run.first <= first <= last <= run.last
    and if book.can_roughly_fit() {
      every period: Span {
        if book.has_period(period) {
          not book.run_can_fit(first, last, period)
            and book.run_can_fit(first + 1, last, period)
            and book.run_can_fit(first, last - 1, period)
        }
      }
    } else {
      first == run.first and last == run.last
    }
}

// Returns the period that the anchors, written years and gap limits allow, or none if they
// contradict each other. The one in `Bounds` has room to spare, which would hide a place.
fn allowed_period(book: Logbook) -> Span? fails Problem {
  proved require book.is_well_formed()
  claim succeeds
    and if result is some(period) { book.has_period(period) } else { not book.can_roughly_fit() }

  proof logbook.rough_times_are_in_order(book)
  sets = (try narrowing.narrow(book.with_only_years())).sets
  Span { first: (try sets[0].hull()).first, last: (try sets[sets.size - 1].hull()).last }
}

// Returns a run of records that can't all be right, though they can if either end of the run is
// left out.
fn conflicting_run(book: Logbook) -> Run fails Problem {
  proved require book.is_well_formed() and bounds.is_impossible(book)
  claim never panics
  claim if fails {
    fails :contradiction(run)
      and is_to_blame(book, run)
      and run.first == run.last
      and run.is_own_place()
  }

  claim if succeeds { is_to_blame(book, result) and result.is_own_place() }

  var run = conflicts.short_run(Fitter.new(book, 0)), margin = first_margin(book)
  loop {
    invariant needs_both_ends(book, run) and run.is_own_place() and margin >= one_year
    decreases (
      forever - margin,
      if book.run_can_fit(run.first, run.last, calendar) { 1 } else { 0 },
    )

    // The run may only have run out of time, because of a wrong anchor somewhere else. If it fits
    // when there's more room, it isn't to blame. That ends once the period is the whole calendar.
    fitter = Fitter.new(book, margin)
    if not fitter.rules_out(run) {
      run = conflicts.short_run(fitter)
    } else if not needs_every_year(book, run) or Fitter.new(book, forever).rules_out(run) {
      return run
    }

    margin = min(2 * margin, forever)
  }
}

pub spec fn is_to_blame(book: Logbook, run: Run) -> Bool {
  needs_both_ends(book, run)
    and (any period: Span {
      bounds.has_margin(book, period, (366 * 24h).micros())
        and not book.run_can_fit(run.first, run.last, period)
    })
    and (not is_dated(book, run) or not book.run_can_fit(run.first, run.last, calendar))
}

// Some record in the run has part of a date. None has a second with no minute, or a fraction with
// no second.
spec fn is_dated(book: Logbook, run: Run) -> Bool {
  (any i, record in book.records {
    run.first <= i <= run.last
      and (record.year, record.year_of_century, record.month, record.day)
        != (none, none, none, none)
  })
    and every i, record in book.records {
      if run.first <= i <= run.last {
        (record.second is none or record.minute is not none)
          and (record.fraction is none or record.second is not none)
      }
    }
}

// A year takes in the clock changes of every season. A run may need a whole gap's room beyond that.
fn first_margin(book: Logbook) -> bounds.Margin {
  var longest = book.gap.least()
  for _, gap in book.gaps_before { longest = max(longest, gap.least()) }
  min(one_year + longest, forever)
}

// A date such as 29 February, or Monday 3 June, may only fit in a year that's far from the anchors.
// But a record that comes round every minute would take too long to try in them all.
fn needs_every_year(book: Logbook, run: Run) -> Bool {
  proved require 0 <= run.first <= run.last < book.records.size
  claim result == is_dated(book, run)

  records = book.records[run.first..=run.last]
  records.any(has_written_date) and not records.any(repeats_within_hour)
}

fn has_written_date(record: Partial) -> Bool {
  record.year is not none
    or record.year_of_century is not none
    or record.month is not none
    or record.day is not none
}

fn repeats_within_hour(record: Partial) -> Bool {
  record.second is not none and record.minute is none
    or record.fraction is not none and record.second is none
}

// A run is judged in a period that takes in the one that its place is judged in.
proof fn runs_miss_the_period(book: Logbook) {
  claim every run: Run {
    every period: Span {
      if is_to_blame(book, run) and book.has_period(period) {
        not book.run_can_fit(run.first, run.last, period)
      }
    }
  }
}
