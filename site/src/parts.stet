// Small views that several screens share.
import icons { Icon }
import ../../share/exercise { Outcome, Ranking, Stage }

pub view StageBadge(stage: Stage) {
  <span class="badge" class.primary={stage == :open} class.warning={stage == :draft}>
    {stage.label}
  </span>
}

pub view RankingBadge(ranking: Ranking) {
  <span class="badge ranking">"Ranked by {ranking.label.lower_ascii()}"</span>
}

pub view OutcomeBadge(outcome: Outcome) {
  <span class="badge {color_of(outcome)}">{outcome.label}</span>
}

// These are classes of Stet's look.
pub table color_of(outcome: Outcome) -> Literal {
  :full                       => "success"
  :lucky                      => "warning"
  :wrong                      => "danger"
  :working                    => "primary"
  :unfinished or :not_started => ""
}

pub view ParBadge(over: Int) {
  <span class="badge" class.success={over <= 0}>{against_par(over)}</span>
}

fn against_par(over: Int) -> Text {
  if over == 0 { return "On par" }
  if over > 0 { "{over} min over" } else { "{-over} min under" }
}

expect against_par(0) == "On par"

// One figure in a <dl class="stats">.
pub view Stat(label: Str, value: Str, note: Str) {
  <div><dt>{label}</dt><dd>{value}</dd><dd class="muted">{note}</dd></div>
}

pub view FaultReport(report: Str) {
  if not report.is_blank() {
    <p class="fault-report">
      <Icon name={icons.phone_off}/><span><b>"Fault report: "</b> {report}</span>
    </p>
  }
}
