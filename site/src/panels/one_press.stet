// Makes a double click or tap one press, for a button whose first half can change what it does.
//
// Stet drops the second half if another control has come under the pointer, but not if the same
// one has been given another job. So this replaces its button whenever `job` changes.
pub view OnePress<Job: Key>(job: Job, children: view()) {
  <Contents key={job}>children()</Contents>
}

view Contents(children: view()) { children() }
