// Where the listener sets the rivals' voices, to try an experiment of their own.
import icons { Icon }
import ../rules/round { Singer }
import ../rules/vendor { Vendor }
import ../rules/voice { Step, Trait }
import ../scene/portrait { Portrait }
import ../state/crowd
import ../state/stage
import ../state/tuning
import ../state/visit
import ./audition { Audition }
import ./heading { Heading }
import ./places { Places }
import ./wording

pub view Workshop() {
  live twin: Vendor? = stage.rivals.first_where(it => it.voice == stage.singer.voice)?.vendor

  <Heading title="Build your own crowd">
    "How close can they come before you lose {stage.target.label}? "
    "Do two small differences help more than one large one?"
  </Heading>
  <div class="singers">
    <Card singer={stage.singer} is_fixed={true}/>
    for at, rival in stage.rivals key at {
      <Card singer={rival} on.tune={tuning.change(:tune(rival.vendor, value.0, value.1))}/>
    }
  </div>
  if @twin is some(twin) {
    <p class="alert warning" role="alert">
      "{twin.label} sounds exactly like {stage.target.label}. Leave your ear at least one difference."
    </p>
  }
  <Places/>
  <div class="actions">
    <button class="ghost" on.click={visit.go_back()}>"Back"</button>
    <button disabled={not crowd.can_remove} on.click={tuning.change(:close_stall)}>
      "Close a stall"
    </button>
    <button disabled={not crowd.can_add} on.click={tuning.change(:open_stall)}>
      "Open a stall"
    </button>
    <button class="primary" disabled={@twin is not none} on.click={stage.listen()}>
      <Icon name={icons.ear}/>"Listen"
    </button>
  </div>
}

view Card(singer: Singer, is_fixed: Bool = false, on.tune: (Trait, Step)) {
  <section class="panel vendor-{singer.vendor.name}" class.fixed={is_fixed}>
    <header><Portrait vendor={singer.vendor}/><Audition singer={singer}/></header>
    for of in Trait.all {
      name = wording.step_name(singer.voice, of)
      <label>
        <span>{of.label}<strong>{name}</strong></span>
        <input
          type="range"
          min="0"
          max="4"
          aria-label="{singer.vendor.label}’s {of.name}"
          aria-valuetext={name}
          disabled={is_fixed}
          value={singer.voice.step(of)}
          on.input={on.tune((of, value))}
        />
      </label>
    }
  </section>
}
