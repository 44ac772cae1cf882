// The state of the interface. Every change takes the same path: a form, a preview, and then a save.
import ./academy { Academy }
import ./book { Change, Refusal }
import ./decision_form { DecisionForm }
import ./form { Field }
import ./line { Line }
import ./preview { Preview }
import ./pupil_form { PupilForm }
import ./rules_form { RulesForm }
import ./seating { Lookup }
import ./seoul_time { SeoulTime }
import ./slip_form { SlipForm, clash_text }
import ./storage { Folder }
import ./wait { Wait }

pub table Page | title: Str  | key: Char {
  slips        | "Slips"     | '1'
  pupils       | "Pupils"    | '2'
  handicaps    | "Handicaps" | '3'
  ladder       | "Ladder"    | '4'
  decisions    | "Decisions" | '5'
}

pub type OpenForm = slip(SlipForm) | pupil(PupilForm) | rules(RulesForm) | decision(DecisionForm)

// A change that the teacher is being asked to confirm.
pub data Proposal { preview: Preview, wait: Wait = :not_begun }

pub type App {
  folder: Folder,
  // The state is copied at each key, so the large part is shared.
  pub readonly academy: Frozen<Academy>,
  pub readonly proposal: Proposal? = none,
  pub page: Page,
  pub form: OpenForm? = none,
  // What the slip's form last asked for, so that the history isn't replayed at every key.
  last_lookup: Lookup? = none,
  pub notice: Line? = none,
  // A position in the history, counted back from the latest game.
  pub slip_row: Size = 0,
  // A position in the academy's roster.
  pub pupil_row: Size = 0,
  pub opponent_row: Size = 0,
  // A position among the decisions, counted back from the latest.
  pub decision_row: Size = 0,
}
  // An open preview is never stale: it's the one that its change gives on the current book.
  claim if @proposal is some(open) {
    Preview(@academy.value, open.preview.change) returns fresh and identical(open.preview, fresh)
  }
  // Nor is the handicap, or the clash, that a slip's form is told of.
  claim if @last_lookup is some(lookup) {
    lookup.seating.due(@academy.book) returns _ and lookup.due == lookup.seating.due(@academy.book)
  }
  // Only confirming changes the book, so a save can't carry anything that wasn't previewed.
  claim every method except [confirm] { identical(@academy, old @academy) }
  // Waiting for one preview never counts as waiting for another.
  claim every method {
    if @proposal is some(open) and open.wait is not :not_begun {
      old @proposal is some(earlier) and identical(open.preview, earlier.preview)
    }
  }
  // Nothing else begins or ends a preview's wait.
  claim every method except [watch_preview] {
    if @proposal is some(open) and open.wait is not :not_begun {
      identical(@proposal, old @proposal)
    }
  }

pub fn App.new(take folder: Folder, take academy: Academy) -> App {
  page: Page = if academy.book.pupils.size < 2 { :pupils } else { :slips }
  App { folder, academy: Frozen.of(academy), page }
}

// Returns none unless a slip's form is open, with a time and two players.
pub fn App.look_up_due(edit self, now: SeoulTime) -> Lookup? {
  claim identical(self, App { ..old self, last_lookup: @last_lookup })
  claim if @form is some(:slip(typed)) {
    result?.seating == typed.seating(@academy.book, now)
      and result?.due == typed.due(@academy.book, now)
  }

  some(:slip(typed)) = @form else return none
  seating = try typed.seating(@academy.book, now)
  if @last_lookup?.seating != seating {
    @last_lookup = Lookup { seating, due: seating.due(@academy.book) }
  }

  @last_lookup
}

// Previews the open form's change. If a field is wrong, this returns it instead.
pub fn App.submit(edit self, now: SeoulTime) -> Field? {
  // A slip's form is previewed as the change that it was checked to be, once it's filled in.
  claim before App.propose(_, proposed) {
    if old @form is some(:slip(typed)) {
      filled = typed.filled_in(typed.due(old @academy.book, now))
      filled.to_change(old @academy.book, now) returns checked and proposed == checked
    }
  }

  // A slip that passes its checks isn't dropped.
  claim if old @form is some(:slip(typed))
      and typed.due(old @academy.book, now) is not some(:clash(_))
      and typed.filled_in(typed.due(old @academy.book, now))
        .to_change(old @academy.book, now) succeeds {
    App.propose called
  }

  // The same goes for a decision.
  claim before App.propose(_, proposed) {
    if old @form is some(:decision(typed)) {
      typed.to_change(old @academy.book, now) returns checked and proposed == checked
    }
  }

  claim if old @form is some(:decision(typed))
      and typed.to_change(old @academy.book, now) succeeds {
    App.propose called
  }

  // A slip for a minute that's taken is blamed on its time, whatever else is wrong with it.
  claim if old @form is some(:slip(typed))
      and typed.seating(old @academy.book, now) is some(seating) {
    every index, slip in old @academy.book.history.slips {
      if seating.is_taken_by(index, slip) { result == some(:clock) }
    }
  }

  lookup = @look_up_due(now)
  form = @form else panic("only an open form is submitted")
  change = match form {
    :slip(slip) => slip.to_filled_change(lookup?.due, @academy.book, now)
    :pupil(pupil) => pupil.to_change()
    :rules(rules) => rules.to_change()
    :decision(decision) => decision.to_change(@academy.book, now)
  } catch problem {
    @warn(problem.message)
    return problem.field
  }

  @propose(change)
  none
}

pub fn App.propose(edit self, take change: Change) {
  claim if old @proposal is none and @proposal is some(open) { open.preview.change == change }

  // Whatever the book accepts is previewed.
  claim if @academy.book.after(change) succeeds {
    @proposal is some(open) and open.preview.change == change
  }

  preview = Preview(@academy.value, change) catch refusal {
    return @warn(refusal_text(refusal, @academy.value))
  }

  @proposal = Proposal { preview }
}

pub fn App.watch_preview(edit self, quiet_at: MonotonicTime) {
  // The wait begins at the first quiet moment, and ends at one that's 0.3 seconds or more later.
  claim @proposal?.wait == match old @proposal?.wait {
    some(:not_begun) => some(Wait.begun(quiet_at))
    some(:begun(first)) if quiet_at - first >= 300ms => some(Wait.over)
    else => old @proposal?.wait
  }

  edit open = @proposal else panic("only an open preview is watched")
  open.wait = open.wait.after(quiet_at)
}

pub fn App.can_confirm(self) -> Bool { @proposal?.wait is some(:over) }

pub fn App.close_preview(edit self) { @proposal = none }

// If the book can't be saved, the preview stays open so that the teacher can try again.
pub fn App.confirm(edit self) {
  proved require @proposal?.wait is some(:over)

  claim before Folder.save(_, saved) {
    old @proposal is some(open) and identical(saved, open.preview.outcome.value)
  }

  // The screens move on to the previewed book just when it has been saved.
  claim if Folder.save returned :book_changed or Folder.save returned :book_failed(_) {
    identical(@academy, old @academy) and identical(@proposal, old @proposal)
  } else {
    Folder.save called and old @proposal is some(open) and identical(@academy, open.preview.outcome)
  }

  preview = @proposal?.preview else panic("only an open preview is confirmed")
  match @folder.save(preview.outcome.value) {
    :saved => @notice = Line { text: "Saved, with the new handicap list.", tone: :good }
    :list_failed(reason) => @warn("Saved, but the handicap list is out of date: {reason}")
    :book_unsynced(reason) =>
      @warn("Saved, but a power cut could undo it, and the handicap list is out of date: {reason}")
    :book_changed =>
      return @warn("The book has changed on disk, so nothing was saved. Quit and start again.")
    :book_failed(reason) => return @warn("Couldn't save: {reason}")
  }

  @academy = preview.outcome
  @proposal = none
  @form = none
  @last_lookup = none
  @select_subject(preview.change)
}

// Moves the selection to what was just saved.
fn App.select_subject(edit self, change: Change) {
  if change.new_slip() is some(slip) {
    history = @academy.book.history
    index = history.find(slip) else panic("the change recorded this slip")
    @slip_row = history.slips.size - 1 - index
  }

  if change.new_decision() is some(decision) {
    entries = @academy.book.decisions.entries
    index = entries.find(decision) else panic("the change recorded this decision")
    @decision_row = entries.size - 1 - index
  }

  if change is :enroll(_) { @select_pupil(@academy.book.pupils.size - 1) }
  if change is :amend(pupil, _) { @select_pupil(pupil) }
}

fn App.select_pupil(edit self, pupil: Size) {
  @pupil_row = @academy.value.roster().find(pupil) else panic("the roster has every pupil")
}

fn App.warn(edit self, take text: Text) { @notice = Line { text, tone: :warning } }

fn refusal_text(refusal: Refusal, academy: Academy) -> Text {
  match refusal {
    :name_taken => "Another pupil has that name. Add something to tell them apart."
    :unknown_pupil => "Both players have to be enrolled."
    :clash(slip) => clash_text(slip, academy.book)
    :already_decided(decision) =>
      "That minute already has a decision: {academy.terms_text(decision.terms)}."
    :not_earned => "This pupil has no promotion to announce."
    :not_announced => "This pupil has no announced promotion to withdraw."
  }
}
