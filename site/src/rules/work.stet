// The fjord as it's saved, with enough of its past to tell building on it from replacing it.
import json { Json }
import ./fjord { Fjord }

// Each fjord that's opened gets the next `number`, and Undo takes that back, so it can be used
// twice. `replacement` is the latest replacement's id, which Undo leaves alone, so a tab can tell
// that there was one however many saves it has missed. Both are read only here.
pub type Work { pub fjord: Fjord, number: Int = 0, replacement: Text = "" }

pub Work is Json

pub fn Work.new(take fjord: Fjord) -> Work { Work { fjord } }

pub fn Work.replaced_by(self, take other: Fjord) -> Work {
  Work { ..self, fjord: other, number: @number + 1 }
}

// Gets work ready to be saved over `latest`, though it may have come from the history. A higher
// number is a replacement, whether it's new or redone, and takes `new_id`.
pub fn Work.follow(edit self, latest: Work, new_id: Str) {
  @replacement = if @number > latest.number { new_id } else { latest.replacement }
}

// Whether another fjord has taken this one's place, and how.
pub type Succession = same_fjord | replaced | brought_back_by_undo

pub fn Work.succession_from(self, earlier: Work) -> Succession {
  if @replacement != earlier.replacement { return :replaced }
  if @number != earlier.number { :brought_back_by_undo } else { :same_fjord }
}
