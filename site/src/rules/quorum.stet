// The share of all the votes that a list, or an alliance, needs before it can have a seat.
import ./quotient { Total, max_lists, max_votes }

// It's kept in tenths of a percent, so that 7.5% is a whole number too. With 0, there's no quorum.
pub type Quorum = Int where 0 <= it <= 200

// The votes of all the blocs together.
pub type AllVotes = Int where 0 <= it <= max_lists * max_lists * max_votes

// The shares are compared by cross-multiplying, so nothing is ever rounded.
pub fn reaches(quorum: Quorum, votes: Total, all: AllVotes) -> Bool { 1000 * votes >= quorum * all }
