// The notebook, which lists every finished morning and opens its summary.
import fields
import locale
import extra/data_table
import ../rules/entries { Entry }
import ../state/browsing
import ../state/notebook
import ../state/visit
import ./heading { Heading }
import ./results { Finding, Results }
import ./wording

pub view Notebook() {
  // This outlasts an opened morning, so the list comes back at the same page.
  live table = data_table.table(notebook.listed.map(row_for), row => row.id, columns)

  if browsing.opened is some(entry) {
    <Results played={entry.morning}>
      <p class="footnote">"You finished this morning on {locale.date_time(entry.finished_at)}."</p>
    </Results>
    <div class="actions">
      <button on.click={browsing.open_notebook()}>"Back to the notebook"</button>
    </div>
  } else {
    <Heading title="Your notebook">
      "Every morning that you’ve finished, newest first, with the calls that you matched out of 16."
    </Heading>
    <Pooled/>
    <div class="mornings panel" tabindex="-1">
      <data_table.Table table={@table} label="Your mornings" empty="There are no mornings in it.">
        view cell(row, field) {
          match field {
            "actions" => {
              <button aria-label="Open {row.name()}" on.click={browsing.open_entry(row.id)}>
                "Open"
              </button>
              <button class="ghost" aria-label="Remove {row.name()}" on.click={await remove(row)}>
                "Remove"
              </button>
            }
            "verdict" => <span class="verdict">{row.verdict}</span>
            else => "{@table.cell_text(row, field)}"
          }
        }
      </data_table.Table>
      if @table.page_count > 1 { <data_table.Footer table={@table}/> }
    </div>
    <div class="actions" tabindex="-1">
      if not notebook.all_ids.is_empty() {
        <button class="ghost" on.click={await remove_all()}>"Empty the notebook"</button>
      }
      <button class="primary" on.click={visit.go_back()}>"Back"</button>
    </div>
  }
}

view Pooled() {
  if notebook.pooled is some(pooled) {
    <section class="pool panel drawing">
      <h3>{wording.pooled_verdict(pooled)}</h3>
      for tally in pooled.tallies {
        <Finding tally={tally} is_best={pooled.most_helpful().has(tally)}/>
      }
      <small>{wording.pooled_standard(pooled)} " The notch is what guessing would get."</small>
    </section>
  } else if not notebook.listed.is_empty() {
    <p class="footnote">{wording.invitation}</p>
  }
}

fn remove(row: Row) {
  await browsing.ask_to_remove(
    [row.id],
    "Remove this morning?",
    "This deletes {row.name()} for good.",
    "Yes, remove it",
  )
}

fn remove_all() {
  await browsing.ask_to_remove(
    notebook.all_ids,
    "Empty the notebook?",
    "This deletes every morning in it for good.",
    "Yes, empty it",
  )
}

data Row {
  id: Text,
  finished: Text,
  vendor: Text,
  pitch: Int,
  vowel: Int,
  pace: Int,
  verdict: Text,
}

Row is fields.Fields

// Nothing can be sorted, since the order says which mornings are the latest.
const columns: List<data_table.Column> = [
  data_table.column("finished", "Finished", sortable: false),
  data_table.column("vendor", "Vendor", sortable: false),
  data_table.column("pitch", "Pitch", sortable: false, numeric: true),
  data_table.column("vowel", "Vowel", sortable: false, numeric: true),
  data_table.column("pace", "Pace", sortable: false, numeric: true),
  data_table.column("verdict", "Verdict", sortable: false),
  data_table.actions_column("Actions", width: 170),
]

fn row_for(entry: Entry) -> Row {
  tallies = entry.tallies()
  Row {
    id: entry.morning.id,
    finished: locale.date_time(entry.finished_at),
    vendor: entry.morning.target.label,
    pitch: tallies[0].right,
    vowel: tallies[1].right,
    pace: tallies[2].right,
    verdict: wording.verdict(tallies),
  }
}

fn Row.name(self) -> Text { "the morning with {@vendor} on {@finished}" }
