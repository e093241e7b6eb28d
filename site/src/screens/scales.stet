// Where everyone's voice stands on the three scales, so that rivals can be seen closing in.
import ../rules/round { Singer }
import ../rules/vendor { Vendor }
import ../rules/voice { Trait }
import ../scene/portrait { Portrait }
import ./wording

pub view Scales(target: Singer, rivals: [Singer]) {
  <div class="scales panel drawing">
    for of in Trait.all {
      is_shared =
        not rivals.is_empty() and rivals.all(it => it.voice.step(of) == target.voice.step(of))
      <div class="scale scale-{of.name}" class.shared={is_shared}>
        <h3>
          {of.label}
          if is_shared { <small>"all alike"</small> }
        </h3>
        <Steps of={of} target={target} rivals={rivals}/>
      </div>
    }
  </div>
}

view Steps(of: Trait, target: Singer, rivals: [Singer]) {
  <ol>
    for step in 0..=4 {
      is_home = target.voice.step(of) == step
      <li class.home={is_home}>
        <small>{wording.step_name(target.voice.with_step(of, step), of)}</small>
        <div class="faces">
          if is_home { <Face vendor={target.vendor} is_target={true}/> }
          for rival in rivals key rival.vendor {
            if rival.voice.step(of) == step { <Face vendor={rival.vendor}/> }
          }
        </div>
      </li>
    }
  </ol>
}

view Face(vendor: Vendor, is_target: Bool = false) {
  <span
    class="face vendor-{vendor.name}"
    class.own={is_target}
    role="img"
    aria-label={vendor.label}
  >
    <Portrait vendor={vendor}/>
  </span>
}
