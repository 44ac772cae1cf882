// A pupil's details as the teacher types them.
import unicode
import ./book { Book, Change }
import ./form { Problem }
import ./pupil { Name, Profile }
import ./rank { parse_rank, rank_text }
import ./slip { PupilId }

pub data PupilForm {
  amending: PupilId? = none,
  name: Text = "",
  starting_rank: Text = "",
  is_attending: Bool = true,
}

pub fn PupilForm.to_amend(book: Book, id: PupilId) -> PupilForm {
  Profile { name, starting_rank, is_attending } = book.pupils[id].profile
  PupilForm { amending: id, name, starting_rank: rank_text(starting_rank), is_attending }
}

pub fn PupilForm.to_change(self) -> Change {
  name = Name.of(unicode.nfc(unicode.words(@name).join(" ")))
    else fail Problem { field: :pupil_name, message: "A pupil needs a name that can be printed." }

  starting_rank = parse_rank(@starting_rank.trim())
    else fail Problem { field: :starting_rank, message: "A rank is 30k to 1k, or 1d to 9d." }

  profile = Profile { name, starting_rank, is_attending: @is_attending }
  if @amending is some(id) { :amend(id, profile) } else { :enroll(profile) }
}
