import ../../share/credential { Stage }

pub view StageBadge(stage: Stage) { <span class="badge {tone(stage)}">{stage.label}</span> }

table tone(stage: Stage) -> Literal {
  :draft     => ""
  :at_desk   => "primary"
  :returned  => "warning"
  :certified => "success"
}
