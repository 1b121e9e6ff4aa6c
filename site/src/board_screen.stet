// The officers' view of the whole site.
import extra/data_table { DataTable }
import widgets/tabs
import ../../share/dates { short_date }
import ../../src/plans { Offer }
import ../../src/status { Stage }
import ../../src/warnings { BoardRow, Proposal }
import ./badges { AskedBadge, StageBadge, StepBadge, UnsentBadge }
import ./issue_button { IssueButton }
import ./layout { Shell }
import ./plan_button { PlanButton }

table Shelf | title: Str {
  all_let   | "All let plots"
  warned    | "Under a warning"
  past      | "Past tenancies"
}

fn Shelf.holds(self, row: BoardRow) -> Bool {
  match self {
    :all_let => row.stage is not :ended
    :warned => row.warning is not none
    :past => row.stage is :ended
  }
}

const counted_stages: [Stage] = [
  :in_good_order, :on_a_plan, :in_grace, :ready_to_inspect, :step_due, :for_the_committee,
]

view BoardScreen(edit show: Shelf = :all_let) at "/notices" in Shell {
  live board = await Server.warnings.board()

  <title>"Notices"</title>
  <h1>"Notices"</h1>
  if not @board.is_next_winter_set {
    <p class="alert warning">
      <span>
        "Every day counts until the secretary "
        <a href="/rules">"sets the next winter break"</a> "."
      </span>
    </p>
  }
  <dl class="stats">
    for stage in counted_stages {
      <div>
        <dt><StageBadge stage={stage}/></dt>
        <dd>"{@board.rows.count(row => row.stage == stage)}"</dd>
      </div>
    }
  </dl>
  <section>
    <h2>"Due now"</h2>
    if @board.proposals.is_empty() { <p class="muted">"There's no step for you to issue."</p> }
    <ul class="list due">
      for proposal in @board.proposals {
        <DueRow proposal={proposal} offers={@board.offers}/>
      }
    </ul>
  </section>
  <tabs.Tabs
    id="shelves"
    aria-label="Plots to show"
    items={Shelf.all}
    selected={@show}
    on.select={@show = value}
  >
    view label(shelf) { {shelf.title} }
  </tabs.Tabs>
  <tabs.Panel id="shelves">
    <BoardTable rows={@board.rows.filter(row => @show.holds(row))}/>
  </tabs.Panel>
}

view DueRow(proposal: Proposal, offers: [Offer]) {
  <li>
    <div>
      <a href="/notices/{proposal.tenancy_id}">"Plot {proposal.plot}, {proposal.tenant}"</a>
      <small>"{proposal.cultivated}% cultivated on {short_date(proposal.failed_on)}"</small>
    </div>
    if proposal.has_asked_for_time { <AskedBadge/> }
    for offer in offers if offer.tenancy_id == proposal.tenancy_id { <PlanButton offer={offer}/> }
    <IssueButton proposal={proposal}/>
  </li>
}

view BoardTable(rows: List<BoardRow>) {
  live stages = Stage.all.map(stage => data_table.FilterOption {
    value: stage.name,
    label: badges.stage_title(stage),
  })

  live columns = [
    data_table.column("plot", "Plot"),
    data_table.column("tenant", "Tenant", cell_class: "wrap"),
    data_table.column("stage", "Status", options: @stages, cell_class: "card-top"),
    data_table.column("warning", "Warning"),
    data_table.column("deadline", "Deadline", searchable: false),
    data_table.column("next_target.date", "Next target", searchable: false),
    data_table.column("inspected_on", "Inspected", searchable: false),
    data_table.column("cultivated", "Cultivated", searchable: false),
  ]
  live table = data_table.table(rows, row => row.tenancy_id, @columns)

  <DataTable table={@table} label="Plots" empty="There are none.">
    view cell(row, field) {
      match field {
        "plot" => <a class="row-link" href="/notices/{row.tenancy_id}">"Plot {row.plot}"</a>
        "tenant" => "{row.tenant}"
        "stage" => <span class="stage">
          <StageBadge stage={row.stage}/>
          if row.has_asked_for_time { <AskedBadge/> }
          if row.has_unsent_letter { <UnsentBadge/> }
        </span>
        "warning" => if row.warning is some(step) { <StepBadge step={step}/> }
        "deadline" => if row.deadline is some(day) { {short_date(day)} }
        "next_target.date" => if row.next_target is some(it) {
          <span class="next-target">"{it.percent}% by "</span>{short_date(it.date)}
        }
        "inspected_on" => if row.inspected_on is some(day) { {short_date(day)} }
        else => if row.cultivated is some(percent) { "{percent}%" }
      }
    }
  </DataTable>
}
