// Who is in the witness box, and who has been.
import error
import server/store
import ./evidence { Evidence }
import ./outline { Id, Outline }
import ./warnings { Unasked }

pub type Stage = waiting | in_the_box | finished

pub type Hearing { pub readonly in_the_box: Id? = none, pub readonly finished: List<Id> = [] }
  // Calling the next witness is no way round finishing with this one.
  claim every method except [finish, uncall] {
    old @in_the_box is none or @in_the_box == old @in_the_box
  }

  // Nobody is put down as finished except by `finish`, which gives the warning.
  claim every method except [finish] {
    every id in @finished { (old @finished).has(id) }
  }

pub Hearing is store.Row

pub fn Hearing.new() -> Hearing { Hearing {} }

pub fn Hearing.stage(self, witness: Id) -> Stage {
  if @in_the_box == witness {
    :in_the_box
  } else if @finished.has(witness) {
    :finished
  } else {
    :waiting
  }
}

// Everyone who is in the box or has been finished with.
pub fn Hearing.called(self) -> List<Id> {
  claim every id: Id { result.has(id) == (@in_the_box == id or @finished.has(id)) }

  if @in_the_box is some(current) { @finished + [current] } else { @finished }
}

pub spec fn place(outline: Outline, id: Id) -> Int {
  outline.witnesses.find_where(witness => witness.id == id) else outline.witnesses.size
}

// The witness in the box, and then those who are waiting, in the outline's order.
pub fn Hearing.upcoming(self, outline: Outline) -> List<Id> {
  claim if @in_the_box is some(current) { result.first() == current }
  claim every id: Id {
    result.has(id)
      == (@in_the_box == id
        or (not @finished.has(id) and any witness in outline.witnesses { witness.id == id }))
  }

  claim every at, id in result {
    every earlier in 0..at { result[earlier] != id }
  }

  claim every at, id in result {
    every earlier in 0..at {
      @in_the_box == result[earlier] or place(outline, result[earlier]) < place(outline, id)
    }
  }

  var ids = List<Id>()
  if @in_the_box is some(current) { ids.push(current) }
  for witness in outline.witnesses {
    if @stage(witness.id) == :waiting { ids.push_unique(witness.id) }
  }

  ids
}

// Witnesses may be called out of order, and one who has finished may be recalled.
pub fn Hearing.call(edit self, outline: Outline, witness: Str) {
  claim every id: Id {
    @stage(id) == if succeeds and id == witness { :in_the_box } else { (old self).stage(id) }
  }

  called = error.found(outline.witness(witness))
  if @in_the_box is some(current) and current != called.id {
    fail error.conflict("Finish with the witness who is in the box first.", code: "box_occupied")
  }

  @in_the_box = called.id
  @finished.retain(id => id != called.id)
}

// Undoes a call. That took the witness off the list of those who've finished, so they're waiting.
pub fn Hearing.uncall(edit self, witness: Str) {
  claim succeeds == (old @in_the_box is some(current) and current == witness)
  claim @in_the_box == if succeeds { none } else { old @in_the_box }
  claim @finished == old @finished

  if not (@in_the_box is some(current) and current == witness) { fail not_in_the_box() }
  @in_the_box = none
}

fn not_in_the_box() -> error.Error {
  error.conflict("That witness isn't in the box.", code: "not_in_the_box")
}

pub data Finishing { is_finished: Bool, unasked: List<Unasked> }

// This is the only way to be put down as finished. A warning that came afterward would be too late,
// so the witness stays until the barrister has named each unasked point as one that she's leaving.
pub fn Hearing.finish(
  edit self,
  evidence: Evidence,
  witness: Id,
  leave_unasked: [Id],
) -> Finishing {
  claim succeeds == (old @in_the_box == witness)
  claim if succeeds {
    result.unasked == warnings.unasked(evidence, witness)
      and result.is_finished == every point in result.unasked { leave_unasked.has(point.topic) }
  }

  claim if succeeds and result.is_finished {
    @stage(witness) == :finished
  } else {
    self == old self
  }

  claim every id: Id { id == witness or @stage(id) == (old self).stage(id) }

  if @in_the_box != witness { fail not_in_the_box() }

  unasked = warnings.unasked(evidence, witness)
  left = Set.of(leave_unasked)
  is_finished = unasked.all(point => left.has(point.topic))
  if is_finished {
    @in_the_box = none
    @finished.push(witness)
  }

  Finishing { is_finished, unasked }
}
