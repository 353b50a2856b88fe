// The icon that stands for a stage, on the map and over its column.
import icons { Icon }
import ../rules/history { Stage }

pub view StageIcon(stage: Stage) {
  match stage {
    :found => <Icon name={icons.sprout} width="14" height="14"/>
    :treated => <Icon name={icons.shovel} width="14" height="14"/>
    :watching => <Icon name={icons.eye} width="14" height="14"/>
    :cleared => <Icon name={icons.check} width="14" height="14"/>
  }
}
