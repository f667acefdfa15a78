// How a project, a run or a replaced matrix goes away. It can be too large for one change, so there
// are three stages, which this file has in order.
//
// 1. A project is *deleted*. Its id moves from `projects` to `deleted`, so it gets 404, and its
//    bytes no longer count. Its owner's request does that, or a job once they have left.
// 2. A matrix is *discarded*. Nothing uses it any more, but its rows still take memory. A deleted
//    project's are discarded in the same request, or by sweep.stet if memory is full or the owner
//    has left. A dropped run or a replaced matrix begins at this stage, in matrices/runs.stet.
// 3. A discarded matrix is *swept*. sweep.stet removes its rows a few at a time, and has the
//    owner's requests wait if they get too far ahead of that.
part of state

// Stage 1. This is small enough for a request or a job to do even on a full server.
pub fn State.delete_project(edit self, edit tx: Tx, id: Str) {
  tx.allow_when_full()
  project = @projects.get(id) else panic("there's no such project")
  @projects.remove(id)
  @deleted.put(id, project.owner)
}

// Deletes one project of a member who has left, or returns false if they have no more. The library
// calls it as that member.
pub fn State.delete_next_project(edit self, edit tx: Tx, _member_id: Str) -> Bool {
  [id] = @projects.all_with_key(it => it.owner, tx.user_id).limit(1).keys() else return false
  @delete_project(edit tx, id)
  true
}

// Stage 2. Discards a deleted project's matrices, and revokes its keys.
pub fn State.discard_project(edit self, edit tx: Tx, id: Str) {
  // A new table won't compile until it's listed here.
  State { projects: _, deleted: _, matrices: _, unswept: _ } = self

  if not @deleted.has(id) { panic("it isn't deleted") }
  @deleted.remove(id)
  @matrices.discard_project(id, tx.now)
  api_keys.revoke_team_keys(edit tx, id)
}

// Whose a discarded matrix was, and what it counted.
pub data Unswept { owner: Text, bytes: Size }

pub data UnsweptIndexes { owner: store.Index<Text> }

pub UnsweptIndexes is store.Indexes<Text, Unswept> {
  fn add_keys(edit self, _id: Text, unswept: Unswept) {
    @owner.add_amount(unswept.owner, unswept.bytes)
  }
}

// This runs in every change, and notes the matrices that it has discarded. It leaves out those of a
// project that an earlier change deleted. Either its owner has left, or the server is full, and
// would refuse a change that adds more than it removes.
fn State.note_unswept(edit self, before: State) {
  for id in @matrices.discarded_since(before.matrices) {
    project = before.projects.get(before.matrices.project_of(id)) else continue
    @unswept.put(id, Unswept { owner: project.owner, bytes: Size(before.matrices.bytes_in(id)) })
  }
}

// Stage 3. Removes up to this many rows of discarded matrices, from the oldest on. But if a deleted
// project is waiting for stage 2, it does that instead.
pub fn State.sweep(edit self, edit tx: Tx, rows: Int) {
  tx.allow_when_full()
  if @deleted.all().limit(1).keys() is [id] { return @discard_project(edit tx, id) }

  var left = rows
  for id in @matrices.oldest_discarded(rows) {
    invariant @matrices.has_only_swept((old self).matrices)
    invariant if (old self).matrices.is_sound() { @matrices.is_sound() }

    if left <= 0 { return }
    left -= @matrices.sweep(id, left)
    if not @matrices.is_discarded(id) { @unswept.remove(id) }
  }
}

pub fn State.is_swept(self) -> Bool { @deleted.size() == 0 and @matrices.is_swept() }
