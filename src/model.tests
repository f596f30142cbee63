// A plain model of the archive, written from SPEC.md, NOTES.md and the tickets, for
// src/scenes/against_model.tests to compare the server with. It shares no code with the server.
// Every level is in hundredths.

// Few enough that their edges often meet.
pub table Band | target: Int | tolerance: Int | ceiling: Int {
  house        | -2300       | 100            | -100
  quiet        | -2400       | 100            | -100
  wide         | -2400       | 200            | -100
  low_peak     | -2400       | 100            | -610
  streaming    | -1600       | 100            | -100
}

pub table Sound | loudness: Int | peak: Int {
  loud          | -2250         | -600
  near_edge     | -2305         | -700
  soft          | -2450         | -600
  faint         | -2550         | -700
}

fn Band.passes(self, loudness: Int, peak: Int) -> Bool {
  @target - @tolerance <= loudness <= @target + @tolerance and peak <= @ceiling
}

fn Band.verdict(self, sound: Sound) -> Text {
  if @passes(sound.loudness, sound.peak) { "compliant" } else { "noncompliant" }
}

// The tests' readings are all uncertain by 0.1 LU and 0.2 dB.
fn Sound.could_flip(self, before: Band, after: Band) -> Bool {
  for loudness in @loudness - 10..=@loudness + 10 {
    for peak in @peak - 20..=@peak + 20 {
      if before.passes(loudness, peak) != after.passes(loudness, peak) { return true }
    }
  }

  false
}

// A row with no `settled` verdict waits for its program's measurement.
data Row { spec: Int, was_requeued: Bool, settled: Text? }

// `failures` is none unless it's waiting for a measurement. A retry clears those, but `has_failed`
// lasts until a reading comes. It has a `reason` while it's written off.
data Program {
  sound: Sound,
  failures: Int? = none,
  has_failed: Bool = false,
  reason: Text? = none,
  rows: List<Row>,
}

fn Program.is_given_up(self) -> Bool { @failures == 6 }

fn Program.open_verdict(self) -> Text {
  if @failures == 0 { "pending" } else if @is_given_up() { "given_up" } else { "failed" }
}

// `replaced` and `restores` are positions among the entries.
data Entry { band: Band, replaced: Int?, restores: Int? = none, is_withdrawn: Bool = false }

// A spec's id, like a program's, is its position plus one.
pub type Archive { specs: List<Entry> = [], programs: List<Program> = [] }

pub fn Archive.new() -> Archive { Archive {} }
pub fn Archive.size(self) -> Int { @programs.size }

pub fn Archive.add(edit self, sound: Sound) {
  spec = @specs.size - 1
  row = Row { spec, was_requeued: false, settled: @specs[spec].band.verdict(sound) }
  @programs.push(Program { sound, rows: [row] })
}

// Returns how many it requeued.
pub fn Archive.enter(edit self, band: Band) -> Int {
  var requeued = 0
  for edit program in @programs {
    last = program.rows[program.rows.size - 1]
    was_requeued = program.sound.could_flip(@specs[last.spec].band, band)
    settled = if was_requeued { none } else { copy last.settled }
    program.rows.push(Row { spec: @specs.size, was_requeued, settled })
    if was_requeued {
      requeued += 1
      program.reason = none
      if program.failures is none or program.is_given_up() { program.failures = 0 }
    }
  }

  @specs.push(Entry { band, replaced: if @specs.is_empty() { none } else { @specs.size - 1 } })
  requeued
}

pub fn Archive.id_in_force(self) -> Int { @specs.size }

// Withdraws the spec in force. Returns how many it cancelled, or none if there's no going back.
pub fn Archive.withdraw(edit self) -> Int? {
  var last = @specs.size - 1, withdrawn: List<Int> = [last]
  while @specs[last].restores is some(earlier) {
    withdrawn.push(earlier)
    last = earlier
  }

  restored = try @specs[last].replaced
  for at in withdrawn { @specs[at].is_withdrawn = true }
  band = @specs[restored].band
  var cancelled = 0
  for edit program in @programs {
    is_awaited = program.rows.any(row => row.spec == restored and row.settled is none)
    if program.failures is not none and not program.has_failed and not is_awaited {
      cancelled += 1
      program.failures = none
      for edit row in program.rows {
        if row.settled is none { row.settled = "cancelled" }
      }
    }

    settled = if program.failures is none { some(band.verdict(program.sound)) } else { none }
    program.rows.push(Row { spec: @specs.size, was_requeued: false, settled })
  }

  @specs.push(Entry { band, replaced: @specs.size - 1, restores: restored })
  cancelled
}

// For each spec, newest first, whether it's withdrawn and what it restores.
pub fn Archive.history(self) -> List<Text> {
  @specs.reversed().map(entry => match entry.restores {
    some(at) => "{entry.is_withdrawn} {at + 1}"
    none => "{entry.is_withdrawn} null"
  })
}

// The ids of the specs with these limits that have been neither withdrawn nor restored.
pub fn Archive.standing_ids(self, band: Band) -> List<Int> {
  var ids = List<Int>()
  for at, entry in @specs {
    is_restored = @specs.any(later => later.restores == at)
    if entry.band == band and not entry.is_withdrawn and not is_restored { ids.push(at + 1) }
  }

  ids
}

pub fn Archive.queue_size(self) -> Int {
  @programs.count(program => program.failures is not none and not program.is_given_up())
}

pub fn Archive.count_passing(self, band: Band) -> Int {
  @programs.count(program => band.passes(program.sound.loudness, program.sound.peak))
}

// Returns whether that program was given up.
pub fn Archive.retry(edit self, at: Int) -> Bool {
  edit program = @programs.get(at) else return false
  if not program.is_given_up() { return false }
  program.failures = 0
  program.reason = none
  true
}

// Returns how many it retried.
pub fn Archive.retry_all(edit self) -> Int {
  reported = @reported()
  for at in reported { _ = @retry(at) }
  reported.size
}

// Returns whether that program was in the report.
pub fn Archive.write_off(edit self, at: Int, reason: Str) -> Bool {
  if not @reported().has(at) { return false }
  @programs[at].reason = reason
  true
}

// One try at a program, which fails if there's no `answer`. Returns whether it was in the queue.
pub fn Archive.measure(edit self, at: Int, answer: Sound?) -> Bool {
  edit program = @programs[at]
  failures = program.failures else return false
  if program.is_given_up() { return false }
  if answer is some(sound) {
    program.sound = sound
    program.failures = none
    program.has_failed = false
    for edit row in program.rows {
      if row.settled is none { row.settled = @specs[row.spec].band.verdict(sound) }
    }
  } else {
    program.failures = failures + 1
    program.has_failed = true
  }

  true
}

// A line for each result of a search over all the specs.
pub fn Archive.results(self) -> List<Text> {
  var lines = List<Text>()
  for at, program in @programs {
    for row in program.rows {
      verdict = copy row.settled else program.open_verdict()
      level = in_units(program.sound.loudness)
      lines.push("{at + 1} {row.spec + 1} {verdict} {row.was_requeued} {level}")
    }
  }

  lines
}

// The positions of the programs in the given-up report.
pub fn Archive.reported(self) -> List<Int> {
  var positions = List<Int>()
  for at, program in @programs {
    if program.is_given_up() and program.reason is none { positions.push(at) }
  }

  positions
}

// A line for each program that's written off.
pub fn Archive.written_off(self) -> List<Text> {
  var lines = List<Text>()
  for at, program in @programs {
    if program.reason is some(reason) { lines.push("{at + 1} {reason}") }
  }

  lines
}

pub fn in_units(hundredths: Int) -> Text { (F64(hundredths) / 100).to_fixed(2) }
