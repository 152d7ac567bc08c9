// Marks an episode that's a draft or withdrawn.
import /share/schedule { Stage }

pub view StageBadge(stage: Stage) {
  match stage {
    :draft => <span class="badge warning">"Draft"</span>
    :withdrawn => <span class="badge danger">"Withdrawn"</span>
    :out => {}
  }
}
