// Which screen is showing, and how the player gets from one to the next.
import ./announcer { Announcer, Notice }
import ./bests { Best, Bests }
import ./cup { Cup }
import ./lane { Course }
import ./run { Move }
import ./save { Kept, Save, Stage }
import ./trace { Trace }

// Each is one screen. The list of bests holds its chosen row.
pub type Phase = title | ready | racing | paused | line_up | best_list(Size)

pub type App {
  pub readonly cup: Cup,
  pub readonly phase: Phase = :title,
  pub readonly bests: Bests = Bests.new(),
  pub readonly kept: Frozen<Kept>? = none,  // an earlier cup, until it's continued or replaced
  pub readonly ghost: Frozen<Best>? = none,
  pub readonly is_new_best: Bool = false,  // whether this cup has been finished, and is one
  announcer: Announcer = Announcer {},
}
  claim @is_cup_over() or not @is_new_best
  // The ghost is the best on this cup's seed. A cup that beats it is still compared with it.
  claim @is_cup_over() or @ghost == @bests.by_seed.get(@cup.seed)
  // A kept cup stays until it's continued, or the player agrees to replace it.
  claim @kept is none or @is_cup_unstarted()
  claim every method except [replace_kept] { @kept == old @kept or @cup == (old @kept)?.cup }
  claim if @phase is :title { @is_cup_unstarted() }
  // The list never hides a cup that's under way.
  claim if @phase is :best_list(_) { @is_cup_unstarted() or @is_cup_over() }
  // The pencils are still new wherever C can swap them for a kept cup's, so that lengthens none.
  claim if @phase is :title
      or (@phase is :best_list(_) and not @is_cup_over())
      or @kept is not none {
        @cup.entries[0].run.pencil.tip.is_fresh()
          and every at in 0..4 { @cup.entries[at].run.pencil.length == 170 }
      }
  // No line-up shows a run that isn't finished.
  claim if @phase is :line_up or @is_cup_over() { @cup.is_race_over() }
  // The player's pencil never gets longer, unless they've left the last line-up for a new cup.
  claim every method {
    ((old self).is_cup_over() and @phase is :ready)
      or @cup.entries[0].run.pencil.length <= (old @cup).entries[0].run.pencil.length
  }
  // Nor does a rival's, unless its race is started over.
  claim every method except [start_over] {
    ((old self).is_cup_over() and @phase is :ready) or every at in 1..4 {
      @cup.entries[at].run.pencil.length <= (old @cup).entries[at].run.pencil.length
    }
  }
  // A best is only ever replaced by a better cup on its seed, and is never lost.
  claim every method { @bests.keeps(old @bests) }

spec fn App.is_cup_unstarted(self) -> Bool {
  @phase is :title | :ready | :best_list(_) and @cup.course is :doodle and @cup.restarts == 0
}

spec fn App.is_cup_over(self) -> Bool {
  @phase is :line_up | :best_list(_) and @cup.course is :fine_print
}

pub fn App.new(seed: Int, saved: Save = Save {}) -> App {
  claim result.save() == saved

  ghost = saved.bests.by_seed.get(seed)
  App { cup: Cup.new(seed), bests: saved.bests, kept: saved.kept, ghost }
}

// How far this cup has got, or none if its first race has never started.
fn App.stage(self) -> Stage? {
  match @phase {
    :title => none
    :ready if @cup.course is :doodle and @cup.restarts == 0 => none
    :ready => :start_line
    :racing | :paused => :race
    :line_up => :line_up
    :best_list(_) => if @cup.is_over() { :line_up } else { none }
  }
}

// All that there is to remember, if the player left now.
pub fn App.save(self) -> Save {
  claim result.bests == @bests
  claim if @is_cup_over() { result.kept is none }

  stage = @stage() else return Save { bests: @bests, kept: @kept }
  if stage is :line_up and @cup.is_over() { return Save { bests: @bests } }
  kept = Kept { cup: @cup, stage, snap_shown: @announcer.snap_shown }
  Save { bests: @bests, kept: Frozen.of(kept) }
}

// The game is saved whenever this changes.
pub data Milestone { course: Course, length: Int, restarts: Size, is_line_up: Bool }

pub fn App.milestone(self) -> Milestone? {
  stage = try @stage()
  length = @cup.player().pencil.length
  Milestone { course: @cup.course, length, restarts: @cup.restarts, is_line_up: stage is :line_up }
}

// The kept cup, if this is a start line whose race would replace it.
pub fn App.cup_at_risk(self) -> read Cup? {
  if @phase is not :ready { return none }
  kept = try @kept
  kept.cup
}

fn App.is_at_warning(self) -> Bool { @cup_at_risk() is not none }

// What Y does.
pub fn App.replace_kept(edit self) {
  claim if old @phase is :ready and old @kept is not none {
    @phase is :racing and @kept is none and @cup == old @cup
  } else {
    self == old self
  }

  if @is_at_warning() { (@phase, @kept) = (:racing, none) }
}

// What C does, on the title or at the warning.
pub fn App.continue_kept(edit self) {
  claim if old @phase is not :best_list(_) and old @kept is some(kept) {
    @cup == kept.cup
  } else {
    self == old self
  }

  if @phase is not :title | :ready { return }
  kept = @kept.take() else return
  @cup = kept.cup
  @announcer = Announcer { snap_shown: kept.snap_shown }
  @ghost = @bests.by_seed.get(@cup.seed)
  @phase = match kept.stage {
    :start_line => :ready
    :race => :paused
    :line_up => :line_up
  }
}

spec fn App.after_pause(self) -> App {
  var after = self
  after.pause()
  after
}

spec fn App.after_continuing(self) -> App {
  var after = self
  after.continue_kept()
  after
}

// A cup that's left and continued is just as if it had been paused, whatever the new game's seed.
pub proof fn leaving_is_only_a_pause(left: App, seed: Int) {
  require not left.is_cup_unstarted() and not left.is_cup_over()

  claim if App.new(seed, left.save()) returns back { back.after_continuing() == left.after_pause() }
}

fn App.is_at_last_line_up(self) -> Bool { @phase is :line_up and @cup.is_over() }

// How the ghost ran the present race.
pub fn App.ghost_trace(self) -> read Trace? {
  ghost = try @ghost
  ghost.traces[Int(@cup.course)]
}

// At the start line the player can already roll and sharpen. The time for that is served once the
// race begins.
pub fn App.act(edit self, move: Move) {
  // No move in a race is dropped, and none counts during a pause.
  claim if old @phase is :racing {
    @cup.entries[0].run == (old @cup).entries[0].run.after_move(move)
  }

  claim if old @phase is :paused { self == old self }

  // Length that's spent at the start line buys a point for the whole race, and no other length
  // does.
  spec length = (old @cup).entries[0].run.pencil.length
  claim @cup.is_sharpened_at_start
    == (old @cup.is_sharpened_at_start
      or (old @phase is :ready and @cup.entries[0].run.pencil.length < length))

  begun = match @phase {
    :racing => @cup.act(move)
    :ready if move is not :up | :down => @cup.act_at_start_line(move)
    else => return
  }

  @announcer.note(begun)
}

pub fn App.notice(self, is_saving: Bool) -> Notice? {
  @announcer.notice(@cup.player().stop, is_saving)
}

pub fn App.tick(edit self, is_saving: Bool = false) {
  // Saving makes no difference to the race.
  claim if old @phase is :racing { @cup == (old @cup).after_tick() }

  // A race goes on until the player finishes, and then the line-up comes.
  claim if old @phase is not :racing {
    self == old self
  } else if @cup.entries[0].run.is_finished() {
    @phase is :line_up
  } else {
    @phase is :racing
      and @cup.entries[0].run.most_ticks_left() < (old @cup).entries[0].run.most_ticks_left()
  }

  // A finished cup becomes its seed's best, with its own traces, unless the best is no slower.
  claim if old @phase is :racing and @is_cup_over() {
    @bests.by_seed.get(@cup.seed) is some(best)
      and if @is_new_best {
        best.traces == @cup.earlier_traces + [@cup.trace]
          and best.total() == @cup.entries[0].total()
      } else {
        @bests == old @bests and best.total() <= @cup.entries[0].total()
      }
  }

  if @phase is not :racing { return }
  @announcer.tick(is_saving)
  begun = @cup.tick()
  @announcer.note(begun)
  if @cup.is_race_over() { (@phase, @announcer) = (:line_up, Announcer {}) }
  if @cup.is_over() { @is_new_best = @bests.offer(Best.of(@cup)) }
}

pub fn App.pause(edit self) {
  if @phase is :racing { @phase = :paused }
}

// What Enter does.
pub fn App.go_on(edit self) {
  claim if old @phase is not :best_list(_) {
    @cup.seed == if (old self).is_cup_over() { old @cup.seed +% 1 } else { old @cup.seed }
  }

  // In the list, it starts a cup on the chosen seed.
  claim if old @phase is :best_list(row) and (old @bests).listed().get(row) is some(best) {
    @cup.seed == best.seed and @phase is :ready
  }

  // At the kept cup's warning it does nothing, so that a second press can't lose that cup.
  claim if old @phase is :ready and old @kept is not none { self == old self }

  match @phase {
    :title => @phase = :ready
    :ready if @is_at_warning() => {}
    :ready | :paused => @phase = :racing
    :racing => {}
    :line_up if @cup.is_over() => @start_cup(@cup.seed +% 1)
    :line_up => {
      @cup.start_next_race()
      @phase = :ready
    }
    :best_list(row) => if @bests.listed().get(row) is some(best) { @start_cup(best.seed) }
  }
}

pub fn App.can_start_over(self) -> Bool { @phase is :paused and @cup.can_start_over() }

// What R does during a pause.
pub fn App.start_over(edit self) {
  // It works in every paused race whose start is known, and does nothing anywhere else.
  spec attempt = (old @cup).entries[0].run
  claim if old @phase is :paused
      and old @cup.start_pencils is not none
      and not attempt.is_finished() {
    @phase is :ready and @cup.is_set_up(player_length: attempt.pencil.length)
  } else {
    self == old self
  }

  // It never changes the player's length, or takes away a sharpening from the start line.
  claim @cup.entries[0].run.pencil.length == attempt.pencil.length
  claim @cup.is_sharpened_at_start == old @cup.is_sharpened_at_start

  // The cup is then still kept, even in race 1, and there's a new milestone to save it at.
  claim if self != old self {
    not @is_cup_unstarted() and @milestone() != (old self).milestone()
  }

  // No best, ghost or finished race changes.
  claim @bests == old @bests and @ghost == old @ghost
  claim @cup.seed == old @cup.seed and @cup.course == old @cup.course
  claim @cup.start_pencils == old @cup.start_pencils
  claim @cup.earlier_traces == old @cup.earlier_traces
  claim every at in 0..4 { @cup.entries[at].is_same_race((old @cup).entries[at]) }

  if not @can_start_over() { return }
  @cup.start_over()
  @announcer = Announcer {}
  @phase = :ready
}

// What R does on the last line-up.
pub fn App.race_again(edit self) {
  claim @cup.seed == old @cup.seed

  if @is_at_last_line_up() { @start_cup(@cup.seed) }
}

// What B does.
pub fn App.toggle_list(edit self) {
  if @phase is :best_list(_) {
    @phase = if @cup.is_over() { :line_up } else { :title }
  } else if @phase is :title or @is_at_last_line_up() {
    @phase = :best_list(0)
  }
}

// The choice stops at either end of the list.
pub fn App.move_choice(edit self, rows: Int) {
  if @phase is :best_list(row) and 0 <= row + rows < @bests.by_seed.size {
    @phase = :best_list(row + rows)
  }
}

fn App.start_cup(edit self, seed: Int) {
  proved require @phase is :best_list(_) or @is_cup_over()

  @cup = Cup.new(seed)
  @phase = :ready
  @ghost = @bests.by_seed.get(seed)
  @is_new_best = false
}
