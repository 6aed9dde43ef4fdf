// A plain record of a joint's versions, which the tests compare Undo and Redo with.

pub data Past<T: Copy + Equal> { versions: List<T>, at: Int = 0 }

pub fn Past.now(self) -> T { @versions[@at] }
pub fn Past.can_undo(self) -> Bool { @at > 0 }
pub fn Past.can_redo(self) -> Bool { @at < @versions.size - 1 }

pub fn Past.undo(edit self) {
  if @can_undo() { @at -= 1 }
}

pub fn Past.redo(edit self) {
  if @can_redo() { @at += 1 }
}

// A change that changes nothing isn't a step.
pub fn Past.change_to(edit self, take version: T) {
  if version == @now() { return }
  @versions.truncate(@at + 1)
  @versions.push(version)
  @at += 1
}
