// Turns the crank steadily through the whole cycle, and records what the rods and the handle do.
part proofs/stepping

import math { pi, tau }
import ./design { Cam, Design, Shaft, Speed }
import ./follower { Course, Follower, Jump, Pose, Tally }
import ./guides
import ./history { History, Leverage, Setup, Tick }
import ./rig { Rig }
import ./view { Span, Turns }

// A tick is half a degree of the crank. It takes one or more steps.
pub const ticks_per_turn = 720

// A hand feels the effort over about 5 degrees, since the play in the gears and the wrist spreads a
// knock. Without this, a knock's force would depend on the length of a step.
pub const felt_ticks = 10

// A rod that keeps bouncing may never repeat itself. It's followed for this many turns of its cam,
// which is several minutes of cranking.
pub const usual_patience = 1000

// A trace has this many columns however many turns it shows, so a long cycle needs no more memory.
pub const trace_columns = ticks_per_turn

pub data RodRecord {
  cam: Int,  // its position in the design's cams
  worst_jump: Jump = Jump { height: 0.0, left_at: 0.0 },
  highest_bounce: F64 = 0.0,
  heights: List<Span> = [],
  effort_by_degree: List<F64> = [],  // the average at the handle, for each degree of the cam's path
  history: ProofOnly<History>,
}

// Efforts are in newtons at the handle.
pub data Peak { effort: F64, tick: Int, heaviest_cam: Int }

pub data Run {
  speed: Speed,
  rods: List<RodRecord>,
  peak: Peak?,  // none if every rod jams
  efforts: List<Span>,
  ticks: Int,  // of all the cycles that were tested
  hard_ticks: Int,
  restless: List<Int> = [],  // the cams whose rods still hadn't repeated a cycle
}

// The hardest moment, in a run of a design that doesn't jam.
pub fn Run.hardest(self) -> Peak { @peak else panic("only a jam leaves a run with no rods") }

// Enough that no cam turns over half a degree in a step, and no step is too long for a bounce.
fn steps_per_tick(design: Design, speed: Speed) -> Int {
  claim every cam in design.cams {
    cam.shaft.ratio.shaft_turns <= result * cam.shaft.ratio.crank_turns
  }

  tick_seconds = 60.0 / F64(speed * ticks_per_turn)
  var steps = (tick_seconds / follower.longest_step).ceil().to_int() else panic("a tick is short")
  for cam in design.cams {
    steps = max(steps, cam.shaft.ratio.shaft_turns.ceil_div(cam.shaft.ratio.crank_turns))
  }

  steps
}

fn step_seconds(speed: Speed, steps: Int) -> F64 { 60.0 / F64(speed) / F64(steps * ticks_per_turn) }

// How many steps each rod takes in a cycle, at all the speeds. A design can only be run if this
// isn't none.
pub fn total_steps(design: Design) -> Int? {
  ticks = try design.cycle.checked_mul(ticks_per_turn)
  var total = 0
  for speed in design.speeds {
    total = try total.checked_add(try ticks.checked_mul(steps_per_tick(design, speed)))
  }

  total
}

// What sliding teeth lose: the crank has to give this many times the work that reaches the shaft.
fn gear_drag(shaft: Shaft, friction: F64) -> F64 {
  var drag = 1.0
  for mesh in shaft.meshes {
    drag *= 1.0 + friction * pi * (1.0 / F64(mesh.driver) + 1.0 / F64(mesh.driven))
  }

  drag
}

// How far a cam has turned, as the fraction `position / full`. It's counted in whole numbers, so it
// doesn't drift however long the cycle is.
data Phase { position: Int, advance: Int, full: Int, rotation: F64 }

// The cam's phase `turns_before` crank turns before the cycle starts.
fn Phase.new(cam: Cam, steps_per_turn: Int, turns_before: Int) -> Phase {
  proved require steps_per_turn >= 1, turns_before >= 0
  claim result.is_at(cam, steps_per_turn, -turns_before * steps_per_turn)

  ratio = cam.shaft.ratio
  behind = Int(i128(turns_before) * ratio.shaft_turns % ratio.crank_turns)
  Phase {
    position: (-behind).floor_mod(ratio.crank_turns) * steps_per_turn,
    advance: ratio.shaft_turns,
    full: ratio.crank_turns * steps_per_turn,
    rotation: F64(cam.rotation),
  }
}

fn Phase.step(edit self) {
  left = @full - @position
  @position = if @advance < left { @position + @advance } else { @advance - left }
}

fn Phase.degrees(self) -> F64 {
  degrees = F64(@position) * 360.0 / F64(@full) + @rotation
  if degrees < 360.0 { degrees } else { degrees - 360.0 }
}

// One cam and its rod, during a run.
data Station {
  follower: Follower,
  phase: Phase,
  effort_per_needed: F64,
  effort_per_given_back: F64,
  recent_efforts: [F64; felt_ticks] = [0.0; felt_ticks],
  visits_by_degree: List<Int> = List.filled(360, 0),
  record: RodRecord,
}

fn Station.new(
  design: Design,
  index: Int,
  take course: Course,
  speed: Speed,
  steps: Int,
  turns_before: Int,
) -> Station {
  proved require 0 <= index < design.cams.size, turns_before >= 1
  proved require design.cams[index].shaft.ratio.shaft_turns
    <= steps * design.cams[index].shaft.ratio.crank_turns
  claim result.record.cam == index and result.is_before(-turns_before * 720)
  claim identical(result.setup(), Setup {
    cam: design.cams[index],
    speed,
    steps_per_tick: steps,
    run_up: turns_before * 720,
  })

  cam = design.cams[index]
  gearing = F64(cam.shaft.ratio.shaft_turns) / F64(cam.shaft.ratio.crank_turns)
  phase = Phase(cam, steps * ticks_per_turn, turns_before)
  ideal = gearing / design.handle_length / step_seconds(speed, steps)
  drag = gear_drag(cam.shaft, design.friction)
  follower = Follower(cam, course, design, F64(speed) * gearing * tau / 60.0, phase.degrees())
  spec setup = Setup { cam, speed, steps_per_tick: steps, run_up: turns_before * ticks_per_turn }
  spec leverage = Leverage { needed: ideal * drag, given_back: ideal / drag }
  past: ProofOnly<History> = proof_only(History { setup, leverage, follower, ticks: [] })
  Station {
    follower,
    phase,
    effort_per_needed: ideal * drag,
    effort_per_given_back: ideal / drag,
    record: RodRecord { cam: index, effort_by_degree: List.filled(360, 0.0), history: past },
  }
}

// A tick below 0 is part of the run-up, and isn't recorded.
fn Station.tick(edit self, tick: Int, steps: Int, seconds: F64, column: Int?) {
  proved require @is_before(tick), steps == @setup().steps_per_tick
  proved require identical(seconds, step_seconds(@setup().speed, steps))
  claim @is_before(tick + 1)
  claim every earlier in 0..tick { identical(@felt_at(earlier), (old self).felt_at(earlier)) }
  claim identical(@setup(), (old self).setup()) and @record.cam == old @record.cam

  spec setup = @setup()
  spec var taken = List<follower.Step>()
  var total = 0.0
  for count in 0..steps {
    invariant identical(@follower.steps, old @follower.steps + taken) and taken.size == count
    invariant @phase.is_at(setup.cam, steps * 720, tick * steps + count)
    invariant every j in 0..taken.size { setup.is_step(taken[j], tick * steps + j + 1) }
    invariant identical(total, @record.history.leverage.total(taken))
    invariant @record.worst_jump.height >= 0.0
    invariant every height: F64 {
      (@record.worst_jump.height > height)
        == (old @record.worst_jump.height > height
          or (tick >= 0 and history.has_jump_over(taken, height)))
    }

    proof next_position(tick * steps + count, @phase.advance, @phase.full)
    @phase.step()
    degrees = @phase.degrees()
    tally = @follower.step(degrees, seconds)
    spec taken = taken + [follower.Step { angle: degrees, seconds, tally }]
    effort = tally.needed * @effort_per_needed - tally.given_back * @effort_per_given_back
    total += effort
    if tick >= 0 { @record_step(degrees, tally, effort, column) }
  }

  @recent_efforts[tick.floor_mod(felt_ticks)] = total / F64(steps)
  spec ticks = @record.history.ticks + [Tick { steps: taken, recent: @recent_efforts }]
  @record.history = proof_only(History { ..@record.history, follower: @follower, ticks })
}

fn Station.record_step(edit self, degrees: F64, tally: Tally, effort: F64, column: Int?) {
  if tally.jump.height > @record.worst_jump.height { @record.worst_jump = tally.jump }
  @record.highest_bounce = max(@record.highest_bounce, tally.rebound)
  degree = degrees.to_int(0, 359) else panic("a phase is less than a turn")
  @record.effort_by_degree[degree] += effort
  @visits_by_degree[degree] += 1
  if column is some(at) { add_to_trace(edit @record.heights, at, @follower.height) }
}

fn Station.felt_effort(self) -> F64 { @recent_efforts.sum() / F64(felt_ticks) }

// All that one cycle passes on to the next.
data Carryover { pose: Pose, recent_efforts: [F64; felt_ticks] }

fn Station.carryover(self) -> Carryover {
  Carryover { pose: @follower.pose(), recent_efforts: @recent_efforts }
}

fn Station.finish(self) -> RodRecord {
  averages = List.filled_by(360, at => @record.effort_by_degree[at] / F64(@visits_by_degree[at]))
  RodRecord { ..@record, effort_by_degree: averages }
}

// Columns have to be filled in order.
fn add_to_trace(edit trace: List<Span>, column: Int, value: F64) {
  span = Span { low: value, high: value }
  if column == trace.size { trace.push(span) } else { trace[column] = trace[column].joined(span) }
}

fn column_of(tick: Int, shown: Turns) -> Int? {
  since = tick - (shown.first - 1) * ticks_per_turn
  if 0 <= since < shown.count() * ticks_per_turn { since / shown.count() } else { none }
}

// Every cam makes a whole turn before the cycle, so that its rod is already moving as it will.
fn run_up_turns(design: Design) -> Int {
  claim result >= 1

  turns = design.cams.map(cam => cam.shaft.ratio.crank_turns.ceil_div(cam.shaft.ratio.shaft_turns))
  turns.max() else panic("a design has cams")
}

// The rods that are being run. Each tick takes this many `steps`, of this many `seconds`.
data Bench { stations: List<Station>, steps: Int, seconds: F64 }

// Sets up the rods that don't jam, of one group or else of all, and takes them through the run-up.
fn Bench.new(rig: Rig, speed: Speed, group: Int?) -> Bench {
  claim result.is_before(0, plan_for(rig.design, speed, result.steps))
  claim if group is none {
    has_free_rods(result.stations, rig.design, rig.design.cams.size)
  }

  design = rig.design
  (steps, run_up) = (steps_per_tick(design, speed), run_up_turns(design))
  var bench = Bench { stations: [], steps, seconds: step_seconds(speed, steps) }
  spec plan = plan_for(design, speed, steps)
  for index, cam in design.cams {
    invariant if group is none { has_free_rods(bench.stations, design, index) }

    if (group is none or group == cam.group) and rig.surveys[index].course is some(course) {
      bench.stations.push(Station(design, index, course, speed, steps, run_up))
    }
  }

  for tick in -run_up * ticks_per_turn..0 {
    invariant bench.is_before(tick, plan)

    // No rod is lost in the run-up.
    invariant if group is none { has_free_rods(bench.stations, design, design.cams.size) }

    bench.tick(tick, none)
  }

  bench
}

fn Bench.tick(edit self, tick: Int, column: Int?) {
  proved require every station in @stations {
    station.is_before(tick)
      and @steps == station.setup().steps_per_tick
      and identical(@seconds, step_seconds(station.setup().speed, @steps))
  }

  claim every i in 0..@stations.size {
    @stations[i].is_before(tick + 1)
      and identical(@stations[i].setup(), (old @stations)[i].setup())
      and @stations[i].record.cam == (old @stations)[i].record.cam
      and every earlier in 0..tick {
        identical(@stations[i].felt_at(earlier), (old @stations)[i].felt_at(earlier))
      }
  }

  for edit station in @stations { station.tick(tick, @steps, @seconds, column) }
}

// Every rod that doesn't jam was stepped through the whole cycle. The worst jumps and the hardest
// effort that the run records are the ones that occurred.
pub spec fn Run.is_true_to(self, design: Design) -> Bool {
  @ticks >= design.cycle * 720
    and @has_every_rod(design)
    and (every rod in @rods { rod.is_true_to(design, @speed, @ticks) })
    and if @rods.is_empty() { @peak is none } else { is_hardest(@peak, @histories(), @ticks) }
}

spec fn Run.has_every_rod(self, design: Design) -> Bool {
  every i in 0..design.cams.size {
    if guides.runs_freely(design.cams[i], design.friction) {
      any rod in @rods { rod.cam == i }
    }
  }
}

pub spec fn Run.histories(self) -> [History] { @rods.map(rod => rod.history) }

// The peak's effort was felt at its tick, and no more was felt at any of the first `ticks`.
spec fn is_hardest(peak: Peak?, rods: [History], ticks: Int) -> Bool {
  peak is some(found)
    and 0 <= found.tick < ticks
    and identical(found.effort, history.felt(rods, found.tick))
    and every tick in 0..ticks { history.felt(rods, tick) <= found.effort }
}

pub spec fn RodRecord.is_true_to(self, design: Design, speed: Speed, ticks: Int) -> Bool {
  setup = @history.setup
  0 <= @cam < design.cams.size
    and identical(setup.cam, design.cams[@cam])
    and setup.speed == speed
    and setup.steps_per_tick >= 1
    and setup.run_up >= 720
    and @history.ticks.size == setup.run_up + ticks
    and @history.is_unbroken()
    and @history.has_true_efforts()
    and @has_worst_jump()
}

spec fn RodRecord.has_worst_jump(self) -> Bool {
  @worst_jump.height >= 0.0 and every height: F64 {
    (@worst_jump.height > height) == (height < 0.0 or @history.jumps_over(height))
  }
}

// Tests whole cycles, until each rod ends one as it began it, or its cam has made `patience` turns.
// A rod that jams is lifted out, so that one run shows what's wrong with the others too.
pub fn run(rig: Rig, speed: Speed, shown: Turns, patience: Int = usual_patience) -> Run {
  require total_steps(rig.design) is not none
  claim result.speed == speed and result.ticks % (rig.design.cycle * 720) == 0
  claim result.is_true_to(rig.design)

  design = rig.design
  var bench = Bench(rig, speed, group: none)
  spec plan = plan_for(design, speed, bench.steps)
  var peak: Peak? = none, efforts = List<Span>(), ticks = 0, hard_ticks = 0, cycles = 0
  loop {
    invariant cycles >= 0 and ticks == cycles * design.cycle * 720
    invariant are_measured(bench, plan, peak, ticks)

    began = bench.stations.map(station => station.carryover())
    for tick in ticks..ticks + design.cycle * ticks_per_turn {
      invariant ticks == tick and are_measured(bench, plan, peak, tick)

      column = column_of(tick, shown)
      spec before = pasts(bench.stations)
      bench.tick(tick, column)
      prove every earlier in 0..tick {
        identical(history.felt(pasts(bench.stations), earlier), history.felt(before, earlier))
      } by {
        same_felt(pasts(bench.stations), before, earlier)
      }

      effort = felt_effort(bench.stations, proof_only(tick))
      if not effort.is_finite() { panic("a rod that doesn't jam needs a finite effort") }
      if effort > (peak?.effort else -F64.infinity()) {
        peak = peak_at(bench.stations, effort, tick)
      }

      if effort > design.max_effort { hard_ticks += 1 }
      if column is some(at) { add_to_trace(edit efforts, at, effort) }
      ticks += 1
    }

    cycles += 1
    restless = restless_cams(bench.stations, began)
    if restless.all(cam => cycles * design.turns_of(design.cams[cam]) >= patience) {
      rods = bench.stations.map(station => station.finish())
      prove identical(rods.map(rod => rod.history), pasts(bench.stations))
      prove every rod in rods { rod.is_true_to(design, speed, ticks) }
      return Run { speed, rods, peak, efforts, ticks, hard_ticks, restless }
    }
  }
}

// Steps just the rods of one group, as `run` would, and passes `visit` what the hand feels from
// them at each of the first `ticks`. It stops if that returns false.
pub fn feel_group(rig: Rig, group: Int, speed: Speed, ticks: Int, visit: fn(Int, F64) -> Bool) {
  var bench = Bench(rig, speed, group)
  for tick in 0..ticks {
    bench.tick(tick, none)
    if not visit(tick, felt_effort(bench.stations, proof_only(tick))) { return }
  }
}

// The cams whose rods didn't end a cycle as they began it, so that the next one may differ.
fn restless_cams(stations: [Station], began: [Carryover]) -> List<Int> {
  var cams = List<Int>()
  for at, station in stations {
    if station.carryover() != began[at] { cams.push(station.record.cam) }
  }

  cams
}

// `tick` is the one that they've just taken.
fn felt_effort(stations: [Station], tick: ProofOnly<Int>) -> F64 {
  proved require tick >= 0, every station in stations { station.is_before(tick + 1) }
  claim identical(result, history.felt(pasts(stations), tick))

  var total = 0.0
  for at, station in stations {
    invariant identical(total, history.felt(pasts(stations)[..at], tick))

    total += station.felt_effort()
  }

  total
}

fn peak_at(stations: [Station], effort: F64, tick: Int) -> Peak? {
  heaviest = try stations.max_by(station => station.felt_effort())
  Peak { effort, tick, heaviest_cam: heaviest.record.cam }
}
