// The state of the interface, and what the coach can do to it. This module knows nothing about the
// screen or the disk.
import ./attendance { Event }
import ./lineup { Child }
import ./names
import ./planner
import ./refusal { Refusal }
import ./repair { Repair, Scope }
import ./setup { Minute, Place, Setup }
import ./sheet { Column, Player, Sheet }
import ./tally
import ./week

// The cursor is in the column that has this minute, however the columns are later cut or joined.
pub data Cursor { minute: Minute = 0, place: Place = 0 }

// A repair that hasn't been accepted, and the sheet that it would give.
pub data Preview { repair: Repair, revised: Sheet }

pub type Page = grid | squad | card | preview(Preview)

// A question that's answered by typing a line.
pub type Question = new_name | name(Child) | carried(Child) | clock

pub data SetupForm {
  periods: Text,
  period_minutes: Text,
  positions: Text,
  turns: Text,
  // The row in which Enter was pressed, to come back to after a question.
  row: Size = 0,
}

pub type Dialog =
  | question(Question)
  | is_in_match(name: Text)
  | pick
  | repair(Event)
  | setup(SetupForm)
  | shorten(typed: SetupForm, proposed: Setup)
  | next_week
  | help

pub type App {
  pub readonly sheet: Sheet,
  pub readonly page: Page = :grid,
  pub cursor: Cursor = Cursor {},
  // The selected row of the squad page.
  pub child: Child = 0,
  pub dialog: Dialog? = none,
  // The selected row of a dialog's list, and the text in its input.
  pub choice: Size = 0,
  pub typed: Text = "",
  // Why the last key did nothing.
  pub complaint: Text = "",
  // The sheet before each change, for undo.
  pub readonly earlier: List<Frozen<Sheet>> = [],
}
  // **A preview is never stale.** It's its repair of the sheet as that stands now.
  claim if @page is :preview(preview) {
    preview.repair.child < @sheet.squad.size
      and preview.repair.minute < @sheet.lineups.size
      and preview.revised == repair.repaired(@sheet, preview.repair)
  }

  // So accepting it is safe.
  claim if @page is :preview(preview) {
    preview.revised.played >= @sheet.played
      and preview.revised.keeps_places_before(preview.revised.played, @sheet)
      and preview.revised.squad == @sheet.squad
      and preview.revised.lineups.size == @sheet.lineups.size
      and if @sheet.has_empty_grid() and preview.revised.has_empty_grid() {
        preview.revised.played == @sheet.played
      }
  }

  // **The played minutes are locked.** `change` is left out as it does what it's given, so it's
  // judged as part of each caller. The others that are left out have claims of their own.
  claim every method except [change, undo, start_next_week, remove_player] {
    @sheet.keeps_places_before(old @sheet.played, old @sheet)
  }

  claim every method except [change, undo, start_next_week, remove_player, accept] {
    @sheet.keeps_attendance_before(old @sheet.played, old @sheet)
  }

  // Outside a repair, no arrival or departure is forgotten, even one that's still to come.
  claim every method except [change, undo, start_next_week, remove_player, accept] {
    @sheet.keeps_comings_and_goings(old @sheet)
  }

  // Nor is one cut off by a shorter match, unless the coach agrees to it with `shorten_match`.
  claim every method except [change, undo, shorten_match] {
    @sheet.outlasts_comings_and_goings(old @sheet)
  }

  // **Nobody joins unasked.** With anyone on the grid, a new child would take from their shares.
  // `add_player` takes the coach's answer.
  claim every method except [change, undo, add_player] {
    (old @sheet).has_empty_grid() or @sheet.squad.size <= old @sheet.squad.size
  }

  // Only the answer to a question unlocks them, or changes what a child is owed.
  claim every method except [change, undo, start_next_week, remove_player, answer] {
    @sheet.played >= old @sheet.played and @sheet.keeps_carried(old @sheet)
  }

  // **An empty grid isn't locked unasked.** The answer to a question is how the coach sets the
  // clock.
  claim every method except [change, undo, answer] {
    if (old @sheet).has_empty_grid() and @sheet.has_empty_grid() {
      @sheet.played <= old @sheet.played
    }
  }

  // **No work is lost.** Whatever changes the sheet leaves the one before it for undo.
  claim every method except [undo] {
    if @sheet == old @sheet {
      @earlier == old @earlier
    } else {
      @earlier.size == old @earlier.size + 1
        and @earlier[..old @earlier.size] == old @earlier
        and @earlier[old @earlier.size] == old @sheet
    }
  }

// A new team begins with its names.
pub fn App.new(take sheet: Sheet) -> App {
  if not sheet.squad.is_empty() { return App { sheet } }
  App { sheet, page: :squad, dialog: :question(:new_name) }
}

// Every change to the sheet comes through here, so that it can be undone, and so that one that's
// refused changes nothing. Returns false if it was refused.
fn App.change(edit self, action: fn(edit Sheet) fails Refusal) -> Bool {
  var changed = @sheet
  action(edit changed) catch refusal {
    @complaint = refusal.text()
    return false
  }

  @close_preview()
  if changed != @sheet { @earlier.push(Frozen.of(replace(edit @sheet, changed))) }
  @keep_selection_inside()
  true
}

pub fn App.undo(edit self) {
  claim if (old @earlier).last() is some(last) {
    @sheet == last and @earlier == (old @earlier)[..old @earlier.size - 1]
  } else {
    @sheet == old @sheet and @earlier.is_empty()
  }

  before = @earlier.pop() else return @complaint.add("There's nothing to undo.")
  @close_preview()
  @sheet = before
  @keep_selection_inside()
}

fn App.keep_selection_inside(edit self) {
  if @child >= @sheet.squad.size { @child = max(@sheet.squad.size - 1, 0) }
  if @cursor.minute >= @sheet.lineups.size or @cursor.place >= @sheet.setup.positions.size {
    @cursor = Cursor {}
  }
}

pub fn App.show_grid(edit self) {
  // This is also how a preview is canceled.
  claim @sheet == old @sheet

  @page = :grid
}

pub fn App.show_squad(edit self) { @page = :squad }

pub fn App.show_card(edit self) { @page = :card }

fn App.close_preview(edit self) {
  if @page is :preview(_) { @show_grid() }
}

pub fn App.ask(edit self, question: Question) {
  @dialog = :question(question)
  @typed = if question is :name(child) { @sheet.squad[child].name } else { "" }
}

// A question stays open if its answer is refused.
pub fn App.answer(edit self, question: Question) {
  claim question is :clock or @sheet.played == old @sheet.played
  claim question is :carried(_) or @sheet.keeps_carried(old @sheet)

  typed = copy @typed
  if typed.is_blank() { return @close_dialog() }
  is_accepted = match question {
    :new_name => return @take_new_name(typed)
    :name(child) => @change(sheet => {
      names.check_looks_new(typed, sheet.names_except(child))
      sheet.rename(child, typed)
    })
    :carried(child) => @change(sheet => sheet.set_carried(child, number(typed)))
    :clock => @change(sheet => sheet.set_played(number(typed)))
  }

  if is_accepted { @close_dialog() }
}

// The grid may be of a match that's over, and only the coach knows.
fn App.take_new_name(edit self, typed: Str) {
  name = {
    names.check_looks_new(typed, @sheet.names())
    names.checked(typed, @sheet.names())
  } catch refusal {
    @complaint = refusal.text()
    return
  }

  if @sheet.has_empty_grid() { @add_player(name, true) } else { @dialog = :is_in_match(name) }
}

// Goes on to ask for the next name.
pub fn App.add_player(edit self, name: Str, is_in_match: Bool) {
  claim is_in_match or @sheet == old @sheet or @sheet.only_adds_absentee(old @sheet)

  if not @change(sheet => sheet.add_player(Player { name }, is_in_match)) { return }
  @child = @sheet.squad.size - 1
  @ask(:new_name)
}

fn number(typed: Str) -> Int { typed.trim().to_int() else fail Refusal.not_a_number }

pub fn App.close_dialog(edit self) { @dialog = none }

// The children who could be given the place under the cursor, with the bench first, and then those
// furthest below their share.
pub fn App.candidates(self) -> List<Child> {
  lineup = @sheet.lineups[@cursor.minute]
  below = @sheet.children().map(child => tally.seconds_below_share(@sheet, child))
  here = @sheet.children().filter(child => lineup.is_here[child])
  here.sorted_by(child => (lineup.is_playing(child), -below[child]))
}

pub fn App.start_pick(edit self) {
  if @cursor.minute < @sheet.played {
    return @complaint.add(Refusal.already_played(@sheet.played).text())
  }

  if @candidates().is_empty() { return @complaint.add("There's nobody to pick.") }
  @dialog = :pick
  @choice = 0
}

// Picking moves on to the next position, so that a column can be filled from the top.
pub fn App.pick(edit self) {
  @close_dialog()
  if @assign(@candidates()[@choice]) { @move_down() }
}

pub fn App.open_place(edit self) { _ = @assign(none) }

fn App.assign(edit self, holder: Child?) -> Bool {
  cursor = @cursor
  @change(sheet => sheet.assign(cursor.minute, cursor.place, holder))
}

pub fn App.fill_grid(edit self) {
  claim planner.fills_fairly(old @sheet, @sheet)
  claim every minute in @sheet.played..@sheet.lineups.size {
    planner.wastes_no_place(@sheet, @sheet.lineups[minute])
  }

  before = copy @sheet
  if @change(sheet => planner.fill(edit sheet)) and @sheet == before {
    @complaint = "There's no open place that anyone can take. X empties the grid."
  }
}

pub fn App.clear_grid(edit self) { _ = @change(sheet => sheet.open_places_from(sheet.played)) }

// Suggests the child under the cursor as the one who leaves, and one who is away as the arrival.
pub fn App.start_repair(edit self, event: Event) {
  if @sheet.squad.is_empty() { return @complaint.add("There's nobody in the squad.") }
  likely = match event {
    :leaves => @sheet.lineups[@cursor.minute].places[@cursor.place]
    :arrives => attendance.likely_arrival(@sheet)
  }

  @dialog = :repair(event)
  @choice = likely else 0
  @typed.clear()
}

pub fn App.preview_repair(edit self, event: Event) {
  claim @sheet == old @sheet

  // It's the repair that the coach entered.
  claim if @page != old @page {
    @page is :preview(preview)
      and preview.repair.child == @choice
      and preview.repair.event == event
      and @typed.trim().to_int() == some(Int(preview.repair.minute))
  }

  {
    @show_preview(Repair(@sheet, @choice, event, number(@typed)))
  } catch refusal {
    @complaint = refusal.text()
  }
}

pub fn App.try_next_scope(edit self) {
  claim @sheet == old @sheet
  claim if old @page is :preview(was) {
    @page is :preview(now) and now.repair == Repair { ..was.repair, scope: now.repair.scope }
  }

  :preview(preview) = @page else return
  current = preview.repair
  scope = Scope.all[(Int(current.scope) + 1) % Scope.all.size]
  @show_preview(Repair { ..current, scope }) catch refusal { @complaint = refusal.text() }
}

fn App.show_preview(edit self, proposed: Repair) {
  claim @sheet == old @sheet

  @page = :preview(Preview { repair: proposed, revised: repair.repaired(@sheet, proposed) })
  @cursor.minute = proposed.minute
  @close_dialog()
}

pub fn App.accept(edit self) {
  // **What she saw is what she gets.**
  claim @sheet == if old @page is :preview(preview) { preview.revised } else { old @sheet }
  claim @page is not :preview(_)

  :preview(preview) = copy @page else return
  _ = @change(sheet => sheet = preview.revised)
}

pub fn App.start_setup(edit self) {
  current = @sheet.setup
  @dialog = :setup(SetupForm {
    periods: "{current.periods}",
    period_minutes: "{current.period_minutes}",
    positions: current.positions.join(" "),
    turns: "{current.turns}",
  })
}

// Asks first if the new match would end before someone leaves or arrives.
pub fn App.apply_setup(edit self, form: SetupForm) {
  proposed = allowed_setup(@sheet, form) catch refusal {
    @complaint = refusal.text()
    return
  }

  if not attendance.cut_off(@sheet, proposed.length()).is_empty() {
    @dialog = :shorten(form, proposed)
  } else if @change(sheet => sheet.set_setup(proposed)) {
    @close_dialog()
  }
}

fn allowed_setup(sheet: Sheet, form: SetupForm) -> Setup {
  // A position from an edited file may hold a space. Splitting it would empty the grid.
  positions = if form.positions == sheet.setup.positions.join(" ") {
    copy sheet.setup.positions
  } else {
    form.positions.replace(",", " ").words().map(word => copy word)
  }

  for place, position in positions { names.check_looks_new(position, positions[..place]) }
  proposed = Setup(number(form.periods), number(form.period_minutes), positions, number(form.turns))
  sheet.check_setup(proposed)
  proposed
}

pub fn App.shorten_match(edit self) {
  // It's the setup that the coach was asked about.
  claim @sheet == old @sheet
    or (old @dialog is some(:shorten(_, proposed)) and @sheet.setup == proposed)

  some(:shorten(_, proposed)) = copy @dialog else return
  if @change(sheet => sheet.set_setup(proposed)) { @close_dialog() }
}

pub fn App.start_next_week(edit self) {
  claim if week.next(old @sheet) returns following { @sheet == following }
  claim if week.next(old @sheet) fails _ { @sheet == old @sheet }

  if @change(sheet => sheet = week.next(sheet)) {
    @close_dialog()
    @cursor = Cursor {}
  }
}

pub fn App.toggle_keeps_goal(edit self) {
  child = @child
  _ = @change(sheet => sheet.set_keeps_goal(child, not sheet.squad[child].keeps_goal))
}

pub fn App.remove_player(edit self) {
  claim @sheet == old @sheet or @sheet.only_lacks(old @child, old @sheet)

  child = @child
  _ = @change(sheet => sheet.remove_player(child))
}

// The column under the cursor, in whichever grid is on the screen.
pub fn App.column(self) -> Column {
  if @page is :preview(preview) { return preview.revised.column_at(@cursor.minute) }
  @sheet.column_at(@cursor.minute)
}

pub fn App.move_up(edit self) {
  if @cursor.place > 0 { @cursor.place -= 1 }
}

pub fn App.move_down(edit self) {
  if @cursor.place + 1 < @sheet.setup.positions.size { @cursor.place += 1 }
}

pub fn App.move_left(edit self) {
  from = @column().from
  if from > 0 { @cursor.minute = from - 1 }
}

pub fn App.move_right(edit self) {
  to = @column().to
  if to < @sheet.lineups.size { @cursor.minute = to }
}
