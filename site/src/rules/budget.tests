import ./board { Board }
import ./helpers { Sketch, board_of, id_of, patch, sketched_board }
import ./patch as ground { Patch }
import ./plan { plan_season }
import ./survey { survey }

// A board in 2021, on which the patches with these numbers are promised.
fn promising(numbers: [Int], patches: [Patch], hours: Int) -> Board {
  var board = board_of(patches, season: 2021, hours: hours)
  for number in numbers { board.promise(id_of(board, number), true) }
  board
}

// The numbers of the patches that get hours, and why each of the others waits.
fn outcome(board: Board) -> (List<Int>, List<Hold>) {
  plan = plan_season(board)
  funded = plan.jobs.filter_map(job => board.stream.patches[job.at].name.cut(' ').1?.to_int())
  (funded.sorted(), plan.waiting.map(held => held.hold))
}

test "a promised start goes ahead of a follow-up, whose shortage holds up only the other starts" {
  patches = [patch(1), patch(2, "T"), patch(3, area: 25), patch(4, area: 25)]
  expect outcome(promising([1, 4], patches, 20)) == ([1, 4], [:too_long, :follow_ups_first])
  expect outcome(promising([1], patches, 7))
    == ([], [:too_long, :too_long, :follow_ups_first, :follow_ups_first])
}

test "promised jobs go in the usual order, and one that doesn't fit is passed over" {
  patches = [patch(1), patch(2, "T"), patch(3, area: 50)]
  expect outcome(promising([1, 2, 3], patches, 16)) == ([2, 3], [:too_long])
}

test "a promised start goes first if the hours that it leaves will finish the patch above it" {
  // The follow-ups take 8 h and 2 h, and the first has more below it.
  patches = [
    patch(1, "T", to: [2]), patch(2, "TE", to: [3]), patch(3, "TE"),
    patch(4, "T", to: [5], area: 100), patch(5),
  ]
  expect outcome(promising([], patches, 18)) == ([1, 4], [:too_long])
  expect outcome(promising([5], patches, 18)) == ([4, 5], [:too_long])
  expect outcome(promising([5], patches, 26)) == ([1, 4, 5], [])
}

test "a promised start comes with the start above it, or takes no hours from anything" {
  patches = [patch(1, to: [2]), patch(2, area: 100), patch(3, "T")]
  expect outcome(promising([2], patches, 11)) == ([3], [:too_long, :upstream(0)])
  expect outcome(promising([2], patches, 19)) == ([3], [:too_long, :upstream(0)])
  expect outcome(promising([2], patches, 20)) == ([1, 2], [:too_long])
  expect outcome(promising([1, 2], patches, 20)) == ([1, 2], [:too_long])
  expect outcome(promising([2], patches, 24)) == ([1, 2], [:too_long])
  expect outcome(promising([2], patches, 28)) == ([1, 2, 3], [])

  var board = promising([2], patches, 1000)
  board.set_aside(id_of(board, 1), true)
  expect outcome(board) == ([3], [:upstream(0)])
}

test "work upstream that two promises need is paid for once" {
  patches = [patch(1, to: [2, 3]), patch(2, area: 100), patch(3, area: 100), patch(4, "T")]
  expect outcome(promising([2, 3], patches, 24)) == ([1, 2, 3], [:too_long])
  expect outcome(promising([2, 3], patches, 23)) == ([1, 2], [:too_long, :too_long])
}

test "a promise that can't be kept doesn't cost another its place, before it or after" {
  hopeless = [patch(1, to: [2], area: 9000), patch(2, area: 50)]
  viable = [patch(3, "T", to: [4], area: 100), patch(4)]
  rival: List<Patch> = [patch(5, to: [6]), patch(6, area: 9000)]
  patches = if each(true, false) { rival + hopeless + viable } else { rival + viable + hopeless }
  expect outcome(promising([2], patches, 18)).0 == [3, 5]
  expect outcome(promising([2, 4], patches, 18)).0 == [3, 4]
}

// The jobs that aren't set aside, in the order that they get hours if nothing is promised. That's
// the order that they wait in when there are no hours.
fn in_usual_order(take board: Board) -> List<Job> {
  board.hours = 0
  plan_season(board).waiting.map(held => held.job)
}

// Each patch that gets hours, with its area if that's only a part.
type Shares { areas: Map<Size, Int?> = Map(), unplanned: Int }

fn Shares.is_finished(self, at: Size) -> Bool { @areas.get(at) is some(none) }

fn Shares.is_ready(self, job: Job, jobs: [Job]) -> Bool {
  is_short = jobs.any(it => it.work != :start and not @is_finished(it.at))
  not @areas.has(job.at)
    and job.after.all(above => @is_finished(above))
    and (job.work != :start or job.is_promised or not is_short)
}

fn Shares.give_all_or_none(edit self, together: [Job]) {
  hours = together.sum(job => job.hours)
  if hours > @unplanned { return }
  @unplanned -= hours
  for job in together { @areas[job.at] = none }
}

// Tries every area, unless there's a part already.
fn Shares.give_a_part(edit self, board: Board, job: Job) {
  status = copy survey(board)[job.at]
  if @areas.any((_, area) => area is not none) { return }
  if not status.patch.allows_parts or not status.needs_treatment() { return }
  for area in reverse 1..status.patch.area_left(board.season) {
    hours = status.part_hours(area, board.season)
    if hours <= @unplanned {
      @unplanned -= hours
      @areas[job.at] = some(area)
      return
    }
  }
}

// A slow model of README.md's words on who gets hours.
fn by_the_rules(board: Board, jobs: [Job], budget: Int) -> List<(Size, Int?)> {
  var shares = Shares { unplanned: budget }
  promised = jobs.filter(job => job.is_promised)
  for job in promised {
    wanted = (job.after + [job.at]).filter(at => not shares.is_finished(at))
    together = jobs.filter(it => wanted.has(it.at))
    if together.size == wanted.size { shares.give_all_or_none(together) }
  }

  for (is_start, may_have_a_part) in [(false, promised), (true, promised + jobs)] {
    for job in jobs.filter(it => (it.work == :start) == is_start) {
      if shares.is_ready(job, jobs) { shares.give_all_or_none([job]) }
    }

    for job in may_have_a_part {
      if shares.is_ready(job, jobs) { shares.give_a_part(board, job) }
    }
  }

  shares.areas.map((at, area) => (at, area)).sorted_by(share => share.0)
}

// Few drawn patches are new starts, and half are set aside, so starts seldom vie for the hours.
fn with_more_starts(sketch: Sketch) -> Sketch {
  in_line = Sketch { ..sketch, is_aside: sketch.is_aside and sketch.area % 5 == 0 }
  if sketch.area % 3 == 0 { return in_line }
  Sketch { ..in_line, seasons: [0; 4], more_visits: [] }
}

test "promises, follow-ups, new starts and the part each get hours in their turn" (
  sketches: List<Sketch>,
  more: u8,
) {
  for drawn in [sketches, sketches.map(with_more_starts)] {
    var board = sketched_board(drawn, 0)
    (bare, jobs) = (plan_season(board), in_usual_order(board))
    for eighths in 0..=8 {
      budget = total_hours(jobs) * eighths / 8 + Int(more % 4)
      board.hours = bare.logged + budget
      shares = plan_season(board).jobs.map(job => (job.at, job.part.map(part => Int(part.area))))
      expect shares.sorted_by(share => share.0) == by_the_rules(board, jobs, budget)
    }
  }
}

test "promises change no job, and the order of none, if the hours cover them all" (
  sketches: List<Sketch>,
) {
  var board = sketched_board(sketches, 100_000)
  promised = plan_season(board)
  for it in copy board.stream.patches { board.promise(it.id, false) }
  plain = plan_season(board)
  expect promised.jobs.map(job => Job { ..job, is_promised: false }) == plain.jobs
  expect promised.needed() == plain.needed()
}
