// A wire's standing, by its shape and its word as well as its color.
import icons { Icon }
import ../rules/survey { Standing }

pub view StandingIcon(standing: Standing) {
  match standing {
    :untested => <Icon name={icons.circle_dashed}/>
    :part_tested => <Icon name={icons.ellipsis}/>
    :reopened => <Icon name={icons.rotate_ccw}/>
    :failed => <Icon name={icons.x}/>
    :on_hold => <Icon name={icons.pause}/>
    :accepted => <Icon name={icons.check}/>
  }
}

pub view StandingBadge(standing: Standing) {
  <span class="standing is-{standing.name}">
    <StandingIcon standing={standing}/>{standing.label}
  </span>
}
