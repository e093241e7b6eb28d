// The listener's visit to the market.
import ../rules/round { Singer }
import ../rules/vendor { Vendor }
import ../sound/program
import ./player

pub var target = Vendor.mira

pub live singer = Singer { vendor: @target, voice: @target.voice() }

pub fn choose(vendor: Vendor) {
  @target = vendor
  player.play(program.solo(@singer, :signature(vendor)))
}
