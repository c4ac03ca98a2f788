// When a carton that isn't full has had long enough. Each has one timer, from its first landing. It
// counts the shift's fill time if there is one, and otherwise the time without a fruit.
part of controller

const idle_timeout = 15s

// When a timer runs out, and the latest term in which this node logged the end of a fill time.
data Timer { due: Duration, logged_in: Term? = none }

// A landing starts the idle time again, but only a carton's first one starts its fill time.
fn time_landing(edit timers: Map<Label, Timer>, carton: Label, setup: Setup, now: Duration) {
  if setup.fill_time is some(time) {
    _ = timers.get_or_insert(carton, Timer { due: now + time })
  } else {
    timers[carton] = Timer { due: now + idle_timeout }
  }
}

// The leader logs each timer that has run out.
fn Controller.run_timers(edit self) {
  claim if (old self).is_caught_up() { @is_caught_up() }
  claim has_only_proposed(@replica, state_of(old @replica), none)

  claim if @grader.setup.fill_time is not none {
    every carton, timer in old @timers {
      if timer.due <= @now and timer.logged_in != @replica.term {
        is_logged(@replica.log, :carton_expired(carton))
      }
    }
  }

  run_out = @timers.filter_map((carton, timer) => {
    if timer.due <= @now and timer.logged_in != @replica.term { carton } else { none }
  })

  for at, carton in run_out {
    invariant @keeps_timers(old self)
    invariant if @grader.setup.fill_time is not none {
      every earlier in run_out[..at] { is_logged(@replica.log, :carton_expired(earlier)) }
    }

    if @grader.setup.fill_time is none {
      // The choice does nothing if a fruit is on its way, so the timer starts again.
      @timers[carton].due = @now + idle_timeout
      @choose(:carton_idle(carton, @grader.landed_in(carton)))
    } else {
      // The choice is lost if this node is replaced first, so it's logged again in a later term.
      @timers[carton].logged_in = @replica.term
      @choose(:carton_expired(carton))
    }
  }
}
