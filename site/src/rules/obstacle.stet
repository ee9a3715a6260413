// Why a sheet can't be counted, and what the page advises in place of a result.
import ./figures
import ./quorum { AllVotes, Quorum, max_percent }
import ./quotient { max_seats, max_votes }

pub type Obstacle =
  | no_votes
  | no_seats
  | bad_seats
  | bad_quorum
  | all_below_quorum(quorum: Quorum, all: AllVotes)
  | bad_votes(name: Text)
  | bad_candidate_votes(name: Text, candidate: Text)
  | bad_additional_votes(name: Text)
  | too_many_votes(name: Text)

pub fn Obstacle.advice(self) -> Text {
  limit = figures.whole(max_votes)
  rule = "must be a whole number up to {limit}, with no point or comma. An apostrophe or a space can only mark thousands."
  match self {
    :no_votes => "Enter each list’s votes, and the seats appear here."
    :no_seats => "Enter the number of seats, and then each list’s votes."
    :bad_seats => "The seats must be a whole number from 1 to {max_seats}."
    :bad_quorum => "The quorum must be a number from 0 to {max_percent}, with at most one decimal and no % sign. Leave it blank if there’s none."
    :all_below_quorum(share, all) => "No list reached the quorum, so no seat is awarded. The quorum of {quorum.describe(share, all)}."
    :bad_votes(name) => "The votes for {name} {rule}"
    :bad_candidate_votes(name, candidate) => "The votes for {candidate} ({name}) {rule}"
    :bad_additional_votes(name) => "The additional votes for {name} {rule}"
    :too_many_votes(name) =>
      "The candidates’ votes and additional votes for {name} add up to more than {limit}."
  }
}
