// The hillside that's being made.
import browser
import worker
import widgets/dialog
import ./hillside { Name, Own }
import ./leaving
import ./picture/scene { Scene, draft_scene }
import ./rules/design { Brush, Design }
import ./rules/hill { Shade, SnowLine }
import ./rules/moves { Side }
import ./rules/solver { Solution, solve }
import ./rules/square { Square }
import ./session
import ./shelf
import ./surprise
import ./unsaved_work { Work }
import ./words

// A quick run of edits is solved once, and doesn't start a worker for each.
const editing_pause = 200ms

// This is none while the editor is closed.
var work: Work? = none

pub var brush = Brush.animal(:hare)

// The day whose snow line can be set. The picture shows it until the next edit.
pub var picked_day = 0
var is_previewing = false

// Why the last edit was refused.
pub var notice = ""

pub live is_open = @work is not none

// What follows the draft is left alone while the name is typed.
live draft = @work?.draft
pub live design: Design? = @draft?.design
pub live verdict = @draft?.verdict()
pub live typed_name: Text = @work?.name else ""
pub live name: Name? = Name.of(@typed_name)
live would_reload_lose_work = @work is some(work) and work.would_reload_lose_any()

pub live is_drawing_surprise = draw_surprise.running
pub live can_play = @verdict is not none and @name is not none and not @is_drawing_surprise

pub live shown: Scene? = if @draft is some(draft) {
  draft_scene(draft, if @is_previewing { @picked_day } else { 0 })
} else {
  none
}

task solve_draft {
  run while @is_open and @verdict is none
  restart on @design?.hill

  await sleep(editing_pause)
  slope = @design?.hill else return
  solved = await worker.run(() => solve(slope)) else solve(slope)
  learn(solved)
}

// `router.ask_before_leaving` would also ask at a Back that stays on the page, and loses nothing.
task ask_before_reload {
  run while @would_reload_lose_work

  window.on_beforeunload(event => event.prevent_default())
  await until not @would_reload_lose_work
}

fn learn(take solved: Solution) {
  if edit @work is some(work) { work.learn(solved) }
}

pub fn open() {
  copied = Design { hill: session.record.hill, start: session.record.positions[0] }
  @work = Work(copied, if session.played_on is :own(own) { own.name } else { "My hillside" })
  if session.state.solution is some(solved) { learn(solved) }
  @picked_day = 0
  finish_edit()
}

pub fn close() {
  surprise_me.stop()
  draw_surprise.stop()
  @work = none
  Window.focus("hillside")
}

pub action play() {
  skip if running

  if not await leaving.may_start_game() { return }
  finished = @draft else return
  solved = finished.solution else return
  own = Own { name: @name else return, design: finished.design }
  shelf.list(own)
  session.start(:own(own), session.players)
  session.learn(solved)
  close()
}

pub fn rename(typed: Text) {
  if edit @work is some(work) { work.rename(typed) }
}

pub fn choose_brush(chosen: Brush) {
  @brush = chosen
  @notice = ""
}

pub fn press(place: Square) {
  before = @design else return
  painted = before.painted(place, @brush) catch obstacle {
    @notice = words.obstacle(obstacle, place, @brush)
    return
  }

  change(painted)
}

pub fn choose_coat(coat: Shade) {
  before = @design else return
  change(before.with_coat(coat))
}

pub fn toggle_day(day: Int) {
  @is_previewing = not (@is_previewing and day == @picked_day)
  @picked_day = day
}

pub fn set_snow_line(line: SnowLine) {
  before = @design else return
  change(before.with_snow_line(@picked_day, line))
}

pub fn add_day() {
  before = @design else return
  change(before.with_day_added())
  @picked_day = before.hill.days()
}

pub fn remove_day() {
  before = @design else return
  change(before.without_day(@picked_day))
}

pub action surprise_me(side: Side) {
  skip if running

  // An edit calls off a surprise, so while one is being drawn, any edits were given up for it.
  would_lose_edits =
    @work is some(work) and work.would_surprise_lose_any() and not @is_drawing_surprise
  if would_lose_edits and not await confirm_replacing() { return }
  draw_surprise(side)
}

fn confirm_replacing() -> Bool {
  await dialog.confirm(
    "Replace your edits?",
    detail: "Your changes to the ground, animals, coat and forecast would be lost.",
    accept: "Replace",
    decline: "Keep editing",
  )
}

action draw_surprise(side: Side) {
  restart if running

  seed = Random.below(Int.max_value())
  found = await worker.run(() => surprise.draw(seed, side)) else surprise.draw(seed, side)
  if edit @work is some(work) { work.accept_surprise(found) }
  @picked_day = 0
  finish_edit()
}

// An edit calls off a surprise, which would otherwise land on top of it.
fn change(next: Design) {
  draw_surprise.stop()
  if edit @work is some(work) { work.change(next) }
  @picked_day = min(@picked_day, next.hill.days() - 1)
  finish_edit()
}

fn finish_edit() {
  @is_previewing = false
  @notice = ""
}
