// The joint that's on the bench, and what has been marked on it. Each joint's marks are saved in
// the browser, and each has its own history.
import json { Json }
import storage
import extra/undo { History }
import widgets/toasts
import ./rules/drafting
import ./rules/study { Study }
import ./samples/samples { Sample }
import ./tools

// A joint that isn't here still has its example.
data Saved is Json { studies: Map<Sample, Study> = Map() }

fn Saved.study_of(self, joint: Sample) -> Study { @studies.get(joint) else samples.example(joint) }

live store = storage.slot("studies", Saved {}, from_text: read_saved, on.outside_change: catch_up())

// What this tab last saved or heard of, which shows what another tab has changed.
var known = @store.value

live last_opened = storage.slot("last-opened", Sample.elbow)

// This is read only once, so that two tabs can show different joints.
pub var sample = @last_opened.value
var histories = Map<Sample, History<Study>>()

// If the latest step was typing in the notes, this is what they said before it. More typing joins
// that step, until the joint has another change or a joint is opened.
pub var notes_before_latest_step: Text? = none
pub live is_latest_step_in_notes = @notes_before_latest_step is not none

pub live joint = samples.joint(@sample)
pub live study = study_of(@sample)
live own_row = @study.row
pub live row = @joint.row_in(@study)
pub live section = drafting.draw(@joint, @own_row)
pub live outcome = @study.outcome()
pub live can_undo = @histories.get(@sample)?.can_undo() else false
pub live can_redo = @histories.get(@sample)?.can_redo() else false

// Page tests check this after each event. Marks that broke it would be set aside at the next visit.
tested claim @joint.admits(@study)

fn read_saved(text: Str) -> Saved? {
  saved = try json.try_decode<Saved>(text)
  if saved.studies.all((sample, study) => samples.joint(sample).admits(study)) {
    saved
  } else {
    none
  }
}

// Only the start of a visit counts. If the text goes bad later, this tab keeps its marks.
var began_unreadable = @store.is_unreadable

task tell_of_unreadable_marks {
  run while @began_unreadable

  toasts.show(
    "Your saved marks couldn't be read, so the joints have gone back to their examples.",
    kind: :warning,
    duration: 0s,
  )
}

// Undo or an open form would overwrite what another tab has saved, but only on the same joint.
fn catch_up() {
  changed = Sample.all.filter(joint => study_of(joint) != @known.study_of(joint))
  @known = @store.value
  @histories.retain((joint, _) => not changed.has(joint))
  if changed.has(@sample) {
    @notes_before_latest_step = none
    tools.let_go()
  }
}

pub fn study_of(joint: Sample) -> Study { @store.value.study_of(joint) }

pub fn open(chosen: Sample) {
  tools.let_go()
  @notes_before_latest_step = none
  @sample = chosen
  @last_opened.set(chosen)
}

// Makes a change as one step that can be undone.
pub fn change(make_change: fn(edit Study)) {
  before = copy @study
  var changed = copy before
  make_change(edit changed)
  if changed == before { return }

  @histories.get_or_insert(@sample, History<Study>.new()).record(before)
  save(changed)
}

// A run of typing is saved at each key, and undone as one step.
pub fn write_notes(notes: Str) {
  if notes == @study.notes { return }

  before = @notes_before_latest_step else @study.notes
  if @is_latest_step_in_notes {
    save(Study { ..@study, notes })
  } else {
    change(study => study.notes = notes)
  }

  @notes_before_latest_step = before
}

pub fn replace_study(with_study: Study) {
  tools.let_go()
  change(study => study = with_study)
}

pub fn undo() { travel((history, study) => history.undo(edit study)) }
pub fn redo() { travel((history, study) => history.redo(edit study)) }

fn travel(take_step: fn(edit History<Study>, edit Study) -> Bool) {
  tools.let_go()
  var moved = copy @study
  if edit @histories.get(@sample) is some(history) and take_step(edit history, edit moved) {
    save(moved)
  }
}

fn save(changed: Study) {
  @notes_before_latest_step = none
  opened = @sample
  @store.change(saved => saved.studies[opened] = copy changed)
  @known.studies[opened] = changed
}
