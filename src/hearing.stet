// Who is in the witness box, and who has been.
import error
import server/store
import ./outline { Id, Outline }

pub type Stage = waiting | in_the_box | finished

pub type Hearing { pub readonly in_the_box: Id? = none, pub readonly finished: List<Id> = [] }
pub Hearing is store.Row

pub fn Hearing.new() -> Hearing { Hearing {} }

pub fn Hearing.stage(self, witness: Id) -> Stage {
  if @in_the_box == witness {
    :in_the_box
  } else if @finished.has(witness) {
    :finished
  } else {
    :waiting
  }
}

// Witnesses may be called out of order, and one who has finished may be recalled.
pub fn Hearing.call(edit self, outline: Outline, witness: Str) {
  // Calling the next witness is no way round finishing with this one.
  claim if old @in_the_box is some(earlier) { @in_the_box == earlier }

  called = error.found(outline.witness(witness))
  if @in_the_box is some(current) and current != called.id {
    fail error.conflict("Finish with the witness who is in the box first.", code: "box_occupied")
  }

  @in_the_box = called.id
  @finished.retain(id => id != called.id)
}
