import icons { Icon }

pub view Tick(is_right: Bool, label: Str) {
  outcome = if is_right { "right" } else { "wrong" }

  <span class="tick" class.cross={not is_right} role="img" aria-label="{label}: {outcome}">
    <Icon name={if is_right { icons.check } else { icons.x }}/>
  </span>
}
