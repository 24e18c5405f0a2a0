// The histories that scenes generate.
import server/scenarios { Peers }
import ../fake_github

with scenarios
with Peers = fake_github.new()

pub table Remark | login: Str | body: Str {
  request        | "ann"      | "Why is this needed?"
  promise        | "ann"      | "I'll fix it."
  reply          | "ann"      | "That's right."
  question       | "bob"      | "Is this right?"
  answer         | "bob"      | "For high winds."
}

type Day = Int where 1 <= it <= 9
pub type Verdict = approved | changes_requested

// One day's step in a generated history. Each test draws the kinds that its rule is about.
pub type Move =
  | says(Remark)
  | says_on_a_line(Remark, written: Day)
  | reviews(Verdict, Remark?)
  | commits(dated: Day)
  | links
  | fails_check
  | passes_check
  | closes
  | reopens

// What may surround a review.
pub type ReviewMove = Move
  where it is :says(_) | :reviews(_, _) | :commits(_) | :links | :fails_check

pub fn play(move: Move, day: Int, number: Int = 1, blocker: Int = 2) {
  match move {
    :says(remark) => Peers.comment(number, day, remark.login, remark.body)
    :says_on_a_line(remark, written) =>
      Peers.review_a_line(number, day, min(written, day), remark.login, remark.body)
    :reviews(verdict, remark) =>
      Peers.review(number, day, remark?.login else "ann", verdict.name, remark?.body else "")
    :commits(dated) => Peers.commit(number, day, dated)
    :links => Peers.comment(number, day, "ann", "Blocked by #{blocker}.")
    :fails_check => Peers.finish_check(number, day, "failure")
    :passes_check => Peers.finish_check(number, day, "success")
    :closes => Peers.close(number, day)
    :reopens => Peers.reopen(number, day, "ann")
  }
}

// Opens #1 anew, and plays a move on each day from the 2nd.
pub fn open_pull_request(moves: [Move], is_draft: Bool = false) {
  Peers.open(1, day: 1, if is_draft { :draft } else { :pull_request })
  for index, move in moves { play(move, day: 2 + index) }
}
