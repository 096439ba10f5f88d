// The list of job cards, newest first.
import fields
import locale
import extra/data_table { DataTable }
import ../layout { Layout }
import ../rules/desk { Card, Status }
import ../shop
import ../wording { bar_summary }

type Tone = success | warning | danger

data Row {
  number: Int,
  title: Text,
  member: Text,
  bar: Text,
  submitted: Moment,
  status: Text,
  tone: Tone,
}

pub Row is fields.Fields

table tone(status: Status) -> Tone {
  :waiting             => :warning
  :approved            => :success
  :returned or :lapsed => :danger
}

fn row_of(card: Card) -> Row {
  status = card.status(shop.limits)
  Row {
    number: card.number,
    title: card.plan.title,
    member: card.plan.member,
    bar: bar_summary(card.plan.bar),
    submitted: card.submitted,
    status: status.label,
    tone: tone(status),
  }
}

pub view Cards() at "/cards" in Layout {
  live columns = [
    data_table.column("title", "Job"),
    data_table.column("number", "Card"),
    data_table.column("member", "Member"),
    data_table.column("bar", "Starting bar"),
    data_table.column("submitted", "Submitted"),
    data_table.column("status", "Status", filter: true),
  ]
  live rows = shop.desk.cards.map(card => row_of(card))
  live table = data_table.table(@rows, row => "{row.number}", @columns, default_sort: "-number")

  <title>"Job cards · Lathe Job Approval"</title>
  <main class="flow">
    <header>
      <hgroup>
        <h1>"Job cards"</h1><p>"Each of these plans was clean when it was submitted."</p>
      </hgroup>
    </header>
    if @rows.is_empty() {
      <div class="empty">
        <p>"There are no job cards yet."</p>
        <a class="button primary" href="/">"Plan the first job"</a>
      </div>
    } else {
      <DataTable table={@table} label="Job cards">
        view cell(row, field) {
          match field {
            "title" => <a class="row-link" href="/cards/{row.number}">{row.title}</a>
            "submitted" => "{locale.date_time(row.submitted)}"
            "status" => <span class="badge {row.tone.name}">{row.status}</span>
            else => "{@table.cell_text(row, field)}"
          }
        }
      </DataTable>
    }
  </main>
}
