// The joint that's on the bench, and what has been marked on it.
import ./rules/study { Study }
import ./samples/samples { Sample }

pub var sample = Sample.elbow
var studies = Map<Sample, Study>()

pub live section = samples.drawing(@sample)
pub live study = @studies.get(@sample) else samples.example(@sample)
pub live outcome = @study.outcome()

pub fn open(chosen: Sample) { @sample = chosen }

pub fn change(make_change: fn(edit Study)) {
  var changed = @study
  make_change(edit changed)
  @studies[@sample] = changed
}
