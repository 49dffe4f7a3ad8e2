part of session

// The terms that Session's claims use. None of this is built. Limits are written out here, and not
// taken from the code that they check.

pub spec fn Session.obeys(self, row: Ruling) -> Bool {
  match row.verdict {
    :drop => every event in row.breaks { @drops(event) }
    :confirm => @confirms(row.breaks)
    :void => every event in row.breaks { @voids(event) }
  }
}

spec fn Session.drops(self, event: Break) -> Bool {
  (every attempt in @attempts { not attempt.run.breaks.has(event) })
    and any discard in @discards { discard.event == event and discard.reason is :dropped }
}

spec fn Session.confirms(self, given: [Break]) -> Bool {
  any attempt in @attempts { attempt.run.breaks == given and attempt.is_confirmed }
}

spec fn Session.voids(self, event: Break) -> Bool {
  any attempt in @attempts {
    attempt.run.breaks.has(event) and attempt.doubts.has(:voided)
  }
}

// Just the coach's own runs are marked as confirmed, and just those with a voided break as voided.
spec fn Attempt.is_marked_as_ruled(self, rulings: Rulings) -> Bool {
  @is_confirmed == (rulings.confirmed.get(@run.first()) == @run)
    and @doubts.has(:voided) == any event in @run.breaks { rulings.voided.has(event) }
}

// A run's name is the one in its row of the start list. Names keep the list's order, so a row names
// one run at most.
spec fn Session.takes_names_in_order(self, starters: [Starter]) -> Bool {
  every i, later in @attempts {
    later.athlete == later.row.map(row => starters[row].athlete) and every j in 0..i {
      if @attempts[j].row is some(above) and later.row is some(below) { above < below }
    }
  }
}

spec fn without_a_run(starters: [Starter], attempts: [Attempt]) -> [Starter] {
  range_list(0, starters.size)
    .filter(row => not attempts.any(attempt => attempt.row is some(named) and named == row))
    .map(row => starters[row])
}

// However names are matched, a trusted run's first break is within 5 s of its time, allowing for a
// run-up at 3 m/s. If the list has no times, it has a row for each run, and this is the run's own.
spec fn Session.trusts_only_fitting_names(self, starters: [Starter], track: Track) -> Bool {
  every index, attempt in @attempts {
    if attempt.doubts.is_empty() {
      attempt.row is some(row)
        and naming.is_on_time(
          starters[row],
          attempt.run.first().tick,
          track.positions[0].units * 100 / 3,
        )
        and if naming.has_no_times(starters) { row == index and starters.size == @attempts.size }
    }
  }
}

// Both of two runs have a guessed name if the one that's listed later was ahead.
spec fn Session.doubts_swapped_names(self) -> Bool {
  every i, later in @attempts {
    every j in 0..i {
      if later.run.led(@attempts[j].run) {
        later.doubts.has(:unsure_name) and @attempts[j].doubts.has(:unsure_name)
      }
    }
  }
}

spec fn Session.doubts_all_names_if_two_may_be_one(self, track: Track) -> Bool {
  every i, later in @attempts {
    every j in 0..i {
      if departures.may_be_one(later.run, @attempts[j].run, track) {
        every attempt in @attempts { attempt.doubts.has(:unsure_name) }
      }
    }
  }
}

// A run is doubted if its start, its finish or two gates were missed, or if a break is too long.
// A confirmed run's last break may be of any length.
spec fn is_well_timed(run: Run, track: Track, is_confirmed: Bool) -> Bool {
  gate_count = track.positions.size
  run.first().gate == 0
    and run.last().gate == gate_count - 1
    and run.breaks.size >= gate_count - 1
    and run.first().duration < 4095
    and (is_confirmed or run.last().duration < 800)
}

// A break that's said to fit no run makes no run with any break of a trusted one, unless the coach
// confirmed that.
spec fn Session.doubts_runs_that_fit_a_stray(self, rulings: Rulings, sprinting: Motion) -> Bool {
  every attempt in @attempts {
    every discard in @discards {
      if attempt.doubts.is_empty()
          and not rulings.confirms(attempt.run)
          and discard.reason is :stray {
        not rivals.makes_another_run(attempt.run, discard.event, sprinting)
      }
    }
  }
}
