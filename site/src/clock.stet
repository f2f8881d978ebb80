// How long is left, by this device's clock. It's only for show, since the server decides.

pub var now = Clock.now()

task tick {
  loop {
    await sleep(1m)
    @now = Clock.now()
  }
}

// This rounds down, so that nobody thinks they have longer than they do.
pub fn time_left(deadline: Moment, from: Moment) -> Text {
  hours = (deadline - from) / 1h
  if hours >= 24 {
    days = (hours / 24).with_noun("day", "days")
    if hours % 24 == 0 { "{days} left" } else { "{days}, {hours % 24} hr left" }
  } else if hours >= 1 {
    "{hours.with_noun("hour", "hours")} left"
  } else {
    "Less than an hour left"
  }
}

expect time_left(Moment.epoch() + 167h + 59m, Moment.epoch()) == "6 days, 23 hr left"
expect time_left(Moment.epoch() + 24h, Moment.epoch()) == "1 day left"
expect time_left(Moment.epoch() + 119m, Moment.epoch()) == "1 hour left"
expect time_left(Moment.epoch(), Moment.epoch() + 5m) == "Less than an hour left"
