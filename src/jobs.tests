// Makes up a job from a seed, and writes its traces in two builds.
import random { Rng }

// Sizes on both sides of each power of two that a narrow field might stop at.
const odd_sizes = [0, 255, 256, 65_534, 65_535, 65_536, 99_999_999, 100_000_000, 1 << 32, 1 << 40]

type Change = same | added | larger | more_frequent | freed_later
data Site { path: Text, least: Int, spread: Int, change: Change }

data Job {
  seed: u32,
  sites: List<Site>,
  request_count: Int,
  has_common_start: Bool,
  starts_threads: Bool,                         // Whether each request has a thread of its own.
  worker_counts: List<Int> = [1, 2, 4, 8, 50],  // Each run has one of these.
}

// `block` numbers the blocks of one request.
type Action = allocate(block: Int, site: Int, size: Int) | regrow(site: Int, size: Int) | free(Int)

pub fn job_traces(seed: u32, max_requests: Int) -> (Text, Text) {
  var rng = random.new(seed)
  job = Job {
    seed,
    sites: List.filled_by(2 + rng.below(14), number => any_site(edit rng, number)),
    request_count: 1 + rng.below(max_requests),
    has_common_start: rng.chance(0.5),
    starts_threads: rng.chance(0.2),
  }

  before = run(job, false, edit rng)
  (before, run(job, true, edit rng))
}

// The same, with just so many requests and call paths, and a few workers.
pub fn sized_job_traces(
  seed: u32,
  request_count: Int,
  path_count: Int,
  starts_threads: Bool,
) -> (Text, Text) {
  var rng = random.new(seed)
  sites = List.filled_by(path_count, number => any_site(edit rng, number))
  job = Job {
    seed,
    sites,
    request_count,
    has_common_start: rng.chance(0.5),
    starts_threads,
    worker_counts: [4, 8],
  }

  before = run(job, false, edit rng)
  (before, run(job, true, edit rng))
}

pub fn pick<T: Copy>(edit rng: Rng, items: [T]) -> T { items[rng.below(items.size)] }

fn any_site(edit rng: Rng, number: Int) -> Site {
  // Some paths differ only in a byte in the middle.
  padding = "serve+0x1f;".repeat(pick(edit rng, [0, 0, 1, 3, 12]))
  Site {
    path: "{padding}f{number}{padding}",
    least: if rng.chance(0.2) { pick(edit rng, odd_sizes) } else { 16 },
    spread: pick(edit rng, [1, 1, 3, 1000]),
    change: if rng.chance(0.3) { pick(edit rng, Change.all) } else { :same },
  }
}

// Returns the request's actions, last first. Blocks that it doesn't free are left for the end.
fn request(job: Job, number: Int, is_new: Bool) -> List<Action> {
  var rng = random.stream(job.seed, number), sites = List<Int>()
  if job.has_common_start { sites.push(0) }
  for _ in 0..1 + rng.below(3) {
    body = List.filled_by(1 + rng.below(3), _ => 1 + rng.below(job.sites.size - 1))
    sites.append(body.repeat(1 + rng.below(3)))
  }

  var actions = List<Action>(), frees = List<Action>()
  for index in sites {
    site = job.sites[index]
    change = if is_new { site.change } else { :same }
    size = site.least + rng.below(site.spread) + if change is :larger { 1 } else { 0 }
    fate = rng.below(5) - Int(change is :freed_later)
    if site.change is :added and not is_new { continue }

    block = actions.size
    actions.push(:allocate(block, index, size))
    if change is :more_frequent {
      actions.push(
        if index % 2 == 0 { :regrow(index, size * 2) } else { :allocate(-block - 1, index, size) }
      )
    }

    if fate >= 3 { actions.push(:free(block)) } else if fate >= 1 { frees.push(:free(block)) }
  }

  frees + actions.reversed()
}

data Worker {
  name: Text,
  actions: List<Action> = [],
  addresses: Map<Int, Int> = Map(),
  latest: Int = 0,  // The address of its latest block.
}

fn run(job: Job, is_new: Bool, edit rng: Rng) -> Text {
  prefix = pick(edit rng, ["t", "worker-", "a-thread-with-a-long-name-"])
  var workers =
    List.filled_by(pick(edit rng, job.worker_counts), n => Worker { name: "{prefix}{n}" })
  var text = "", started = 0, top = 1 + rng.below(1 << 48), spare = List<Int>(), kept = List<Int>()
  var turn = 0, chance_of_switch = pick(edit rng, [1.0, 0.3, 0.01])
  while not workers.is_empty() {
    if turn >= workers.size or rng.chance(chance_of_switch) { turn = rng.below(workers.size) }
    edit worker = workers[turn]
    action = worker.actions.pop() else {
      kept.extend(worker.addresses.values())
      worker.addresses.clear()
      if started == job.request_count {
        workers.remove(turn)
        continue
      }

      worker.actions = request(job, started, is_new)
      if job.starts_threads { worker.name = "{prefix}{started}" }
      started += 1
      continue
    }

    match action {
      :allocate(block, site, size) => {
        top += 16
        worker.latest = spare.pop() else top
        worker.addresses[block] = worker.latest
        text.add("alloc {worker.name} 0x{worker.latest.hex(1)} {size} {job.sites[site].path}\n")
      }
      :regrow(site, size) => {
        address = worker.latest.hex(1)
        text.add("realloc {worker.name} {address} {address} {size} {job.sites[site].path}\n")
      }
      :free(block) => {
        address = worker.addresses.swap_remove(block) else panic("it was allocated")
        spare.push(address)
        text.add("free {worker.name} 0x{address.hex(1)}\n")
      }
    }
  }

  rng.shuffle(edit kept)
  for address in kept[..rng.below(kept.size + 1)] { text.add("free main 0x{address.hex(1)}\n") }
  text
}

// Each way that a profiler writes a frame, with and without an address.
const frames = [
  "main",
  "load+0x1f",
  "0x4005d0",
  "app(load+0x1f) [0x7f00]",
  "app.so!0x12",
  "0x10+0x2",
  "<0x4005d0>",
]

// Writes events with no pattern. There are so few addresses that a free or a realloc is often of a
// block that has been freed, of one that there never was, or of null.
pub fn untidy_trace(edit rng: Rng) -> Text {
  paths = List.filled_by(1 + rng.below(4), _ => {
    List.filled_by(1 + rng.below(2), _ => pick(edit rng, frames)).join(";")
  })

  address_count = 2 + rng.below(30)
  var text = "", live = Set<Int>()
  for _ in 0..rng.below(200) {
    (thread, freed) = (rng.below(3), rng.below(address_count))
    event = pick(edit rng, ["alloc", "realloc", "free"])
    if event != "alloc" { _ = live.swap_remove(freed) }
    if event == "free" {
      text.add("free t{thread} {freed.hex(1)}\n")
      continue
    }

    var address = 1 + rng.below(address_count)
    while live.has(address) { address += 1 }
    live.add(address)
    size = if rng.chance(0.02) { pick(edit rng, odd_sizes) } else { 8 * rng.below(5) }
    from = if event == "realloc" { " {freed.hex(1)}" } else { "" }
    text.add("{event} t{thread}{from} {address.hex(1)} {size} {pick(edit rng, paths)}\n")
  }

  text
}

// Replaces each frame of a trace whose call paths have no blanks in them.
pub fn with_frames(text: Str, replacement: fn(Str) -> Text) -> Text {
  var result = ""
  for line in text.lines() {
    if line.cut_last(' ') is (start, some(path)) and not line.starts_with("free") {
      result.add("{start} {path.split(';').map(frame => replacement(frame)).join(";")}\n")
    } else {
      result.add("{line}\n")
    }
  }

  result
}

// Returns two traces in which many call paths end alike.
pub fn traces_that_end_alike(seed: u32) -> (Text, Text) {
  var rng = random.new(seed)
  if rng.chance(0.3) { return (untidy_trace(edit rng), untidy_trace(edit rng)) }

  var callees = Map<Text, Text>()
  traces = job_traces(seed, 30)
  texts = [traces.0, traces.1].map(text => with_frames(text, frame => {
    frame + callees.get_or_insert(frame, pick(edit rng, [";copy", ";grow;copy", ";main"]))
  }))

  first = rng.below(2)
  (texts[first], texts[1 - first])
}
