// The terms that the claims in dances.stet are written in. None of this is built.
part of dances

// These count where a run is, by its dance's name and its line.

spec fn times_read(input: [Run], name: Str, line: Int) -> Int {
  input.count(run => run.dance == name and run.line == line)
}

pub spec fn times_aimed(aimed: [AimedRun], line: Int) -> Int {
  aimed.count(run => run.line == line)
}

spec fn times_grouped(groups: [Group], name: Str, line: Int) -> Int {
  groups.sum(group => if group.key == name { times_aimed(group.value, line) } else { 0 })
}

pub spec fn times_accepted(dances: [Dance], name: Str, line: Int) -> Int {
  dances.sum(dance => if dance.name == name { times_aimed(dance.accepted, line) } else { 0 })
}

pub spec fn times_rejected(rejected: [Rejection], name: Str, line: Int) -> Int {
  rejected.count(rejection => rejection.dance == name and rejection.line == line)
}

// These say which runs a dance accepts.

spec fn readable_runs_of(input: [Run], name: Str, setup: Setup) -> [AimedRun] {
  input.filter_map(run => {
    if run.dance == name and run.reading is :measured(measurement) {
      aim(run.line, measurement, setup)
    } else {
      none
    }
  })
}

spec fn agrees(run: AimedRun, heading: Direction?) -> Bool {
  heading is some(agreed) and consensus.fit(run.direction, agreed) == :agrees
}

spec fn agreeing(directions: [Direction], heading: Direction?) -> [Direction] {
  agreed = heading else return []
  directions.filter(direction => consensus.fit(direction, agreed) == :agrees)
}

spec fn is_sifted_from(candidates: [AimedRun], dance: Dance) -> Bool {
  identical(dance.heading, consensus.find_heading(candidates.map(run => run.direction)))
    and identical(dance.accepted, candidates.filter(run => agrees(run, dance.heading)))
}

// These say when a rejection gives the true reason.

spec fn are_figures_of(figures: RunFigures, run: AimedRun) -> Bool {
  figures.filmed == run.filmed
    and identical(figures.direction, run.direction)
    and figures.duration == run.duration
}

// Whether a reason, along with the figures in it, is true of a run that could be read.
spec fn describes(reason: Reason, run: AimedRun, heading: Direction?) -> Bool {
  match (reason, heading) {
    (:reversed(figures), some(agreed)) =>
      are_figures_of(figures, run) and consensus.fit(run.direction, agreed) == :reversed
    (:outlier(figures), some(agreed)) =>
      are_figures_of(figures, run) and consensus.fit(run.direction, agreed) == :outlier
    (:undecided(figures), none) => are_figures_of(figures, run)
    else => false
  }
}

spec fn is_misfit_in(candidates: [AimedRun], heading: Direction?, rejection: Rejection) -> Bool {
  any run in candidates {
    run.line == rejection.line and describes(rejection.reason, run, heading)
  }
}

spec fn is_unreadable_in(input: [Run], rejection: Rejection) -> Bool {
  rejection.reason is :unreadable(problem) and any run in input {
    run.line == rejection.line
      and run.dance == rejection.dance
      and run.reading is :unreadable(own)
      and own == problem
  }
}

spec fn is_justified(rejection: Rejection, input: [Run], setup: Setup, dances: [Dance]) -> Bool {
  is_unreadable_in(input, rejection) or any dance in dances {
    dance.name == rejection.dance
      and is_misfit_in(readable_runs_of(input, dance.name, setup), dance.heading, rejection)
  }
}

// These weigh a dance's accepted runs against those that it rejected.

spec fn count_with_verdict(
  directions: [Direction],
  heading: Direction?,
  wanted: consensus.Fit,
) -> Int {
  agreed = heading else return 0
  directions.count(direction => consensus.fit(direction, agreed) == wanted)
}

spec fn count_reversed(rejected: [Rejection], name: Str) -> Int {
  rejected.count(rejection => rejection.dance == name and rejection.reason is :reversed(_))
}

spec fn count_outliers(rejected: [Rejection], name: Str) -> Int {
  rejected.count(rejection => rejection.dance == name and rejection.reason is :outlier(_))
}

// A dance that accepts no runs doesn't call any reversed or an outlier either.
spec fn outnumbers(accepted: Int, rivals: Int) -> Bool { rivals == 0 or accepted > rivals }

spec fn outnumbers_its_rejections(dance: Dance, rejected: [Rejection]) -> Bool {
  outnumbers(dance.accepted.size, count_reversed(rejected, dance.name))
    and outnumbers(dance.accepted.size, count_outliers(rejected, dance.name))
}

// This says when a dance starts.

spec fn is_earliest(start: Moment?, aimed: [AimedRun]) -> Bool {
  time = start else return aimed.is_empty()
  aimed.any(run => run.filmed == time) and aimed.all(run => run.filmed >= time)
}

// These say when a dance has a long pause, without putting its runs in any order.

// Whether there are later runs, and all of them are over 120 seconds later.
spec fn pauses_after(aimed: [AimedRun], time: Moment) -> Bool {
  aimed.any(run => run.filmed > time)
    and aimed.all(run => run.filmed <= time or run.filmed - time > 120s)
}

spec fn pauses(aimed: [AimedRun]) -> Bool { aimed.any(run => pauses_after(aimed, run.filmed)) }

proof fn pause_is_between_neighbors(times: [Moment]) {
  require every j in 0..times.size {
    every i in 0..j { times[i] <= times[j] }
  }

  claim (any i in 1..times.size { times[i] - times[i - 1] > 120s }) or every time in times {
    time == times[times.size - 1] or times.any(next => next > time and next - time <= 120s)
  }

  if times.size > 1 { pause_is_between_neighbors(times[..times.size - 1]) }
}

// These are for the note on uneven durations.

spec fn is_first_longest(run: AimedRun, aimed: [AimedRun]) -> Bool {
  every other in aimed {
    other.duration < run.duration or (other.duration == run.duration and other.line >= run.line)
  }
}

proof fn position_is_rank(durations: [Seconds], at: Int) {
  require 0 <= at < durations.size
  require every j in 0..durations.size {
    every i in 0..j { durations[i] <= durations[j] }
  }

  claim durations.count(other => other < durations[at]) <= at
  claim durations.count(other => other <= durations[at]) > at
}
