// The joint that's on the bench, and what has been marked on it.
import ./samples/samples { Sample }

pub var sample = Sample.elbow

pub live section = samples.drawing(@sample)
pub live study = samples.example(@sample)
pub live outcome = @study.outcome()

pub fn open(chosen: Sample) { @sample = chosen }
