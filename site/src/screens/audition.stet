// A button with which to hear one singer alone.
import icons { Icon }
import ../rules/round { Singer }
import ../sound/program
import ../state/player
import ../state/stage

pub view Audition(singer: Singer) {
  <button
    class="vendor-{singer.vendor.name}"
    aria-label="Hear {singer.vendor.label}"
    on.click={player.play(program.solo(singer, :call(:rise), stage.placement))}
  >
    <Icon name={icons.volume_2}/>
    {singer.vendor.label}
  </button>
}
