import ../../share/steps { Step }
import ../../src/state { Answer }
import ../../src/status { Stage }

pub table stage_title(stage: Stage) -> Str {
  :step_due          => "Step due"
  :for_the_committee => "For the committee"
  :ready_to_inspect  => "Ready to inspect"
  :in_grace          => "Has time left"
  :on_a_plan         => "On a plan"
  :not_inspected     => "Not inspected"
  :in_good_order     => "In good order"
  :ended             => "Ended"
}

table tone(stage: Stage) -> Literal {
  :step_due          => "warning"
  :for_the_committee => "danger"
  :on_a_plan         => "primary"
  :in_good_order     => "success"
  else               => ""
}

pub view StageBadge(stage: Stage) {
  <span class="status {tone(stage)}">{stage_title(stage)}</span>
}

pub view StepBadge(step: Step) { <span class="badge step {step.name}">{step.title}</span> }

pub view AskedBadge() { <span class="badge warning">"Has asked for time"</span> }

pub view UnsentBadge() { <span class="badge danger">"Email not sent"</span> }

pub view AnswerBadge(answer: Answer) {
  match answer {
    :waiting => <span class="badge warning">"Waiting"</span>
    :approved => <span class="badge success">"Excused"</span>
    :declined => <span class="badge">"Declined"</span>
  }
}
