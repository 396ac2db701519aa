// What the page calls things.
import ../../src/recovery { Recovery }
import ../../src/standing { PromiseStanding }
import ../../src/state { Outcome, Remedy }

pub table remedy_name(remedy: Remedy) -> Str {
  :redo        => "Redo the job"
  :replacement => "Replacement"
  :refund      => "Refund"
  :discount    => "Money off next time"
  :explanation => "Explanation only"
  :thanks      => "Thank-you"
}

pub table recovery_name(recovery: Recovery) -> Str {
  :won_back          => "Won back"
  :awaiting_customer => "Yet to rate again"
  :awaiting_owner    => "Waiting for the owner"
  :not_won_back      => "Not won back"
}

pub table standing_name(standing: PromiseStanding) -> Str {
  :kept         => "Kept"
  :declined     => "Declined"
  :not_received => "Not received"
  :said_done    => "Said to be done"
  :overdue      => "Overdue"
  :promised     => "Promised"
}

pub table outcome_name(outcome: Outcome) -> Str {
  :received     => "Received"
  :no_thanks    => "No thanks"
  :not_received => "Not received"
}

pub table stars_name(stars: Int) -> Str {
  1    => "Awful"
  2    => "Poor"
  3    => "All right"
  4    => "Good"
  else => "Excellent"
}

// Writes 37 tenths as 3.7.
pub fn decimal(tenths: Int) -> Text { "{tenths / 10}.{tenths % 10}" }
