// Small views that several screens share.
import icons { Icon }
import ../../share/exercise { Stage }

pub view StageBadge(stage: Stage) {
  <span class="badge" class.primary={stage == :open} class.warning={stage == :draft}>
    {stage.label}
  </span>
}

pub view FaultReport(report: Str) {
  if not report.is_blank() {
    <p class="fault-report">
      <Icon name={icons.phone_off}/><span><b>"Fault report: "</b> {report}</span>
    </p>
  }
}
