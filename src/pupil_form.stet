// A pupil's details as the teacher types them.
import unicode
import ./book { Book, Change }
import ./form { Problem, read_rank }
import ./pupil { Name, Profile }
import ./rank { rank_text }
import ./slip { PupilId }

pub data PupilForm {
  amending: PupilId? = none,
  name: Text = "",
  starting_rank: Text = "",
  is_attending: Bool = true,
}

pub fn PupilForm.to_amend(book: Book, id: PupilId) -> PupilForm {
  Profile { name, starting_rank, is_attending } = book.pupils[id].profile
  PupilForm { amending: id, name, starting_rank: rank_text(starting_rank), is_attending }
}

pub fn PupilForm.to_change(self) -> Change {
  name = Name.of(unicode.nfc(unicode.words(@name).join(" ")))
    else fail Problem { field: :pupil_name, message: "A pupil needs a name that can be printed." }

  starting_rank = read_rank(:starting_rank, @starting_rank)
  profile = Profile { name, starting_rank, is_attending: @is_attending }
  if @amending is some(id) { :amend(id, profile) } else { :enroll(profile) }
}
