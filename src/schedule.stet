// Decides what each core does next while the trace files are read.
//
// A file is cut into parts, which any core may parse. They have to be recorded in order, so each
// trace has one recorder, which a core borrows when there's a run of parts for it.
import io
import ./batch { Batch }
import ./recorder { BadLine, Recorder }
import ./trace { Trace }

// Recording this many parts at a time keeps its tables in one core's cache for longer.
const worthwhile_run = 4

pub type Fault = bad_line(BadLine) | unreadable(io.Error)

pub data Part {
  file: Size,
  number: Size,
  progress: F64,  // How much of the file it completes.
  core: Size,     // The one that parses it.
  events: Batch,
  error: io.Error? = none,
}

pub data Run { file: Size, recorder: Recorder, parts: List<Part>, is_last: Bool }

pub type Job = parse(Part) | record(Run) | wait | stop

pub type Outcome = pending | finished(Trace) | failed(Fault)

type Queue {
  part_count: Size,
  started: Size = 0,
  // The latest that were started, up to `started`. None until parsed.
  parts: Deque<Part?> = Deque(),
  recorder: Recorder?,  // None while it's lent, and once there's an outcome.
  outcome: Outcome = :pending,
}

pub type Schedule { queues: List<Queue>, max_waiting: Size, spare_batches: List<Batch> = [] }

pub locked port Jobs = Schedule { next_job, add_part, return_run, end, take_outcome }

// Each file has at least one part.
pub fn Schedule.new(part_counts: [Size], core_count: Size) -> Schedule {
  Schedule {
    queues: part_counts.map(part_count => Queue { part_count, recorder: Recorder.new() }),
    max_waiting: worthwhile_run * core_count,
  }
}

pub fn Schedule.next_job(edit self, core: Size) -> Job {
  // After a failure, only an earlier file's failure could still matter.
  count = @queues.find_where(queue => queue.outcome is :failed(_)) else @queues.size

  // A core keeps to one file while it can, since its cache has that file's call paths.
  files = List.filled_by(count, turn => (core + turn) % count)
  if files.first_where(file => @queues[file].has_run(worthwhile_run)) is some(file) {
    return @lend_run(file)
  }

  if files.first_where(file => @queues[file].can_start(@max_waiting)) is some(file) {
    return @start_part(file, core)
  }

  if files.first_where(file => @queues[file].has_run(1)) is some(file) { return @lend_run(file) }

  // Whatever is under way is left to the cores that are doing it.
  if files.any(file => @queues[file].started < @queues[file].part_count) { :wait } else { :stop }
}

fn Queue.has_run(self, size: Size) -> Bool {
  if @recorder is none or @parts.size < size { return false }
  for index in 0..size {
    if @parts[index] is none { return false }
  }

  true
}

fn Queue.can_start(self, max_waiting: Size) -> Bool {
  @started < @part_count and @parts.size < max_waiting
}

fn Schedule.start_part(edit self, file: Size, core: Size) -> Job {
  edit queue = @queues[file]
  queue.parts.push_back(none)
  queue.started += 1
  progress = F64(queue.started) / F64(queue.part_count)
  :parse(Part {
    file,
    number: queue.started - 1,
    progress,
    core,
    events: @spare_batches.pop() else Batch {},
  })
}

fn Schedule.lend_run(edit self, file: Size) -> Job {
  edit queue = @queues[file]
  var parts = List<Part>()
  while parts.size < worthwhile_run and queue.has_run(1) {
    if queue.parts.pop_front() is some(some(part)) { parts.push(part) }
  }

  recorder = queue.recorder.take() else panic("a run has a recorder")
  is_last = queue.parts.is_empty() and queue.started == queue.part_count
  :record(Run { file, recorder, parts, is_last })
}

pub fn Schedule.add_part(edit self, take part: Part) {
  edit queue = @queues[part.file]
  index = part.number - (queue.started - queue.parts.size)
  queue.parts[index] = part
}

pub fn Schedule.return_run(edit self, take run: Run) {
  Run { file, recorder, parts, .. } = take run
  @queues[file].recorder = recorder
  for part in take parts { @spare_batches.push(take part.events) }
}

// Takes the place of return_run, for a file's last run or one that failed.
pub fn Schedule.end(edit self, file: Size, take outcome: Outcome) {
  @queues[file].outcome = outcome
}

pub fn Schedule.take_outcome(edit self, file: Size) -> Outcome {
  replace(edit @queues[file].outcome, :pending)
}
