import ./board { Board }
import ./helpers { Sketch, board_of, id_of, patch, sketched_board }
import ./patch as ground { Patch }
import ./plan { Plan, plan_season }

// A board in 2021, on which the patches with these numbers are promised.
fn promising(numbers: [Int], patches: [Patch], hours: Int) -> Board {
  var board = board_of(patches, season: 2021, hours: hours)
  for number in numbers { board.promise(id_of(board, number), true) }
  board
}

// The numbers of the patches that get hours, and why each of the others waits.
fn outcome(board: Board) -> (List<Int>, List<Hold>) {
  plan = plan_season(board)
  funded = plan.jobs.filter_map(job => board.stream.patches[job.at].name.cut(' ').1?.to_int())
  (funded.sorted(), plan.waiting.map(left => left.hold))
}

test "a promised start goes ahead of a follow-up, whose shortage holds up only the other starts" {
  patches = [patch(1), patch(2, "T"), patch(3, area: 25), patch(4, area: 25)]
  expect outcome(promising([1, 4], patches, 20)) == ([1, 4], [:too_long, :follow_ups_first])
  expect outcome(promising([1], patches, 7))
    == ([], [:too_long, :too_long, :follow_ups_first, :follow_ups_first])
}

test "promised jobs go in the usual order, and one that doesn't fit is passed over" {
  patches = [patch(1), patch(2, "T"), patch(3, area: 50)]
  expect outcome(promising([1, 2, 3], patches, 16)) == ([2, 3], [:too_long])
}

test "a promised start goes first if the hours that it leaves will finish the patch above it" {
  // The follow-ups take 8 h and 2 h, and the first has more below it.
  patches = [
    patch(1, "T", to: [2]), patch(2, "TE", to: [3]), patch(3, "TE"),
    patch(4, "T", to: [5], area: 100), patch(5),
  ]
  expect outcome(promising([], patches, 18)) == ([1, 4], [:too_long])
  expect outcome(promising([5], patches, 18)) == ([4, 5], [:too_long])
  expect outcome(promising([5], patches, 26)) == ([1, 4, 5], [])
}

test "a promised start that would be reseeded waits, and takes no hours from anything" {
  patches = [patch(1, to: [2]), patch(2, area: 100), patch(3, "T")]
  expect outcome(promising([2], patches, 11)) == ([3], [:too_long, :upstream(0)])
  expect outcome(promising([2], patches, 24)) == ([1, 3], [:too_long])
  expect outcome(promising([2], patches, 28)) == ([1, 2, 3], [])

  // The start above it goes ahead of the follow-up only if it's promised too.
  expect outcome(promising([2], patches, 20)) == ([3], [:too_long, :upstream(0)])
  expect outcome(promising([1, 2], patches, 20)) == ([1, 2], [:too_long])

  var board = promising([2], patches, 1000)
  board.set_aside(id_of(board, 1), true)
  expect outcome(board) == ([3], [:upstream(0)])
}

test "a promise that can't be kept doesn't cost another its place, before it or after" {
  hopeless = [patch(1, to: [2], area: 9000), patch(2, area: 50)]
  viable = [patch(3, "T", to: [4], area: 100), patch(4)]
  rival: List<Patch> = [patch(5, to: [6]), patch(6, area: 9000)]
  patches = if each(true, false) { rival + hopeless + viable } else { rival + viable + hopeless }
  expect outcome(promising([2], patches, 18)).0 == [3, 5]
  expect outcome(promising([2, 4], patches, 18)).0 == [3, 4]
}

// The jobs that aren't set aside, in the order that they get hours if nothing is promised. That's
// the order that they wait in when there are no hours.
fn in_usual_order(take board: Board) -> List<Job> {
  board.hours = 0
  plan_season(board).waiting.map(left => left.job)
}

// The ticket's words: promised jobs take what fits, and the others share what's left.
fn by_the_ticket(jobs: [Job], spare: Int) -> List<Job> {
  var funded = List<Job>(), left = spare, is_short = false
  for job in jobs.filter(it => it.is_promised) + jobs.filter(it => not it.is_promised) {
    is_held = job.work == :start
      and not job.is_promised
      and (is_short or job.after.any(above => not funded.any(it => it.at == above)))
    if job.hours <= left and not is_held {
      funded.push(job)
      left -= job.hours
    } else if job.work != :start {
      is_short = true
    }
  }

  funded
}

fn is_reseeded(job: Job, funded: [Job]) -> Bool {
  job.after.any(above => not funded.any(it => it.at == above))
}

fn whole_jobs(plan: Plan) -> List<Job> {
  plan.jobs.filter(job => job.part is none).sorted_by(job => job.at)
}

test "hours go as the ticket says, unless that would put a start below a patch that reseeds it" (
  sketches: List<Sketch>,
  more: u8,
) {
  var board = sketched_board(sketches, 0)
  (bare, jobs) = (plan_season(board), in_usual_order(board))
  for eighths in 0..=8 {
    spare = total_hours(jobs) * eighths / 8 + Int(more % 4)
    board.hours = bare.logged + spare
    (wanted, funded) = (by_the_ticket(jobs, spare), whole_jobs(plan_season(board)))
    if not wanted.any(job => is_reseeded(job, wanted)) {
      expect funded == wanted.sorted_by(job => job.at)
    }

    // Even then, no promised follow-up loses its hours.
    expect wanted.all(job => not job.is_promised or job.work == :start or funded.has(job))
    expect not funded.any(job => is_reseeded(job, funded))
  }
}

test "promises change no job, and the order of none, if the hours cover them all" (
  sketches: List<Sketch>,
) {
  var board = sketched_board(sketches, 100_000)
  promised = plan_season(board)
  for it in copy board.stream.patches { board.promise(it.id, false) }
  plain = plan_season(board)
  expect promised.jobs.map(job => Job { ..job, is_promised: false }) == plain.jobs
  expect promised.needed() == plain.needed()
}
