// What everyone sees of a promise.
import locale
import ../../src/standing { Progress, PromiseStanding }
import ./wording

pub view PromiseProgress(progress: Progress) {
  <div class="promise">
    <StandingBadge standing={progress.standing}/>
    <small>"Due by {locale.date(progress.due)}"</small>
    if progress.marked_at is some(marked_at) {
      <small>"Marked done on {locale.moment_date(marked_at)}"</small>
    }
    if progress.report is some(report) {
      <small>
        "Reported “{wording.outcome_name(report.outcome)}” on {locale.moment_date(report.given_at)}"
      </small>
    }
  </div>
}

table tone(standing: PromiseStanding) -> Literal {
  :kept                                => "success"
  :not_received                        => "danger"
  :overdue                             => "warning"
  :declined or :said_done or :promised => ""
}

pub view StandingBadge(standing: PromiseStanding) {
  <span class="badge standing {tone(standing)}">{wording.standing_name(standing)}</span>
}
