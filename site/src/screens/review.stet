// How a round went, with the chance to hear it again while reading its score.
import icons { Icon }
import ../rules/attempt { Attempt }
import ../rules/findings
import ../rules/vendor { Vendor }
import ../sound/program { Program }
import ../state/current
import ../state/player
import ../state/stage
import ../state/visit
import ../state/walk
import ./buttons { LeaveButton }
import ./heading { Heading }
import ./score { Score }
import ./wording

pub view Review(attempt: Attempt) {
  round = attempt.round

  <Heading title={wording.outcome(attempt)}>
    <span>{wording.slips(attempt)}</span>
    <VerdictSoFar latest={attempt}/>
  </Heading>
  <Score attempt={attempt}/>
  <div class="actions">
    <Replay label="Replay" recording={program.replay(round, none)}/>
    for vendor in worth_featuring(attempt) {
      <Replay label="{vendor.label} up close" recording={program.replay(round, vendor)}/>
    }
    <button on.click={stage.listen()}><Icon name={icons.shuffle}/>"Try new calls"</button>
    if visit.screen is :aside(:workshop) {
      <button class="primary" on.click={visit.go_to(:workshop)}>"Change the crowd"</button>
    } else {
      <button class="primary" on.click={walk.move_on()}>
        "Walk on"<Icon name={icons.arrow_right}/>
      </button>
    }
  </div>
  <p class="footnote">
    "The dark thread runs through the calls that you followed. It crosses to another stall only "
    "where three or more answers in a row match that stall. With four or more wrong answers among "
    "them, that’s a clear slip, which luck makes only now and then. With fewer it’s a possible "
    "slip, which may well be luck, and is drawn fainter."
  </p>
  if visit.screen is :morning { <LeaveButton/> }
}

// This shows after each set of three rounds, when every trait has had the same chance.
view VerdictSoFar(latest: Attempt) {
  tallies = findings.tallies(current.walked + [latest])

  if stage.lesson is some(:wide(_) | :narrow(_)) and findings.are_comparable(tallies) {
    " " <strong>"So far: {wording.verdict(tallies)}."</strong>
  }
}

// In a crowd, these are the target and anyone to whom attention slipped.
fn worth_featuring(attempt: Attempt) -> List<Vendor> {
  if attempt.round.rivals.is_empty() { return [] }
  attempt.round.parts().map(it => it.vendor).filter(vendor => {
    vendor == attempt.round.target.vendor or attempt.slips().any(it => it.vendor == vendor)
  })
}

// A second press stops it.
view Replay(label: Str, recording: Program) {
  live is_on = player.playing == recording

  <button
    aria-pressed={@is_on}
    on.click={if @is_on { player.stop() } else { player.play(recording) }}
  >
    <Icon name={if @is_on { icons.square } else { icons.play }}/>
    {label}
  </button>
}
