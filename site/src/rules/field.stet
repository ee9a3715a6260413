// The places on a sheet that text is typed into.
import ./sheet { Sheet }

// `row` is a list's row on the sheet, and `at` is a candidate's on that list.
pub type Field =
  | title
  | seats
  | quorum
  | list_name(row: Size)
  | list_votes(row: Size)
  | additional_votes(row: Size)
  | candidate_name(row: Size, at: Size)
  | candidate_votes(row: Size, at: Size)

pub fn Field.write(self, edit sheet: Sheet, text: Str) {
  match self {
    :title => sheet.title = text
    :seats => sheet.seats = text
    :quorum => sheet.quorum = text
    :list_name(row) => sheet.entries[row].name = text
    :list_votes(row) => sheet.entries[row].votes = text
    :additional_votes(row) => sheet.entries[row].additional_votes = text
    :candidate_name(row, at) => sheet.entries[row].candidates[at].name = text
    :candidate_votes(row, at) => sheet.entries[row].candidates[at].votes = text
  }
}
