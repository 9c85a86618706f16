// The office's list of cases, in piles.
import icons { Icon }
import router
import web
import extra/data_table
import extra/data_table { DataTable, Query }
import widgets/relative_time { RelativeTime }
import widgets/tabs
import ../../src/queue { Candidate, CaseRow, Holdup, Pile, Queue, Stage }
import ./granting { GrantDialog, GrantReports }
import ./layout { Shell }
import ./objections { exact_time, upcoming }

table pile_label(pile: Pile) -> Str {
  :ready     => "Ready to decide"
  :to_check  => "Needs checking"
  :undecided => "Undecided"
  :unread    => "Needs a reply"
  :decided   => "Decided"
}

table empty_text(pile: Pile) -> Str {
  :ready     => "Nothing is waiting for a decision. A case comes here once its answers settle it."
  :to_check  => "No grant is waiting for a check."
  :undecided => "No student is undecided."
  :unread    => "Every message has been dealt with."
  :decided   => "No final decisions have been recorded yet."
}

fn size_of(pile: Pile, found: Queue) -> Int {
  match pile {
    :ready => found.ready
    :to_check => found.to_check
    :undecided => found.undecided
    :unread => found.unread
    :decided => found.decided
  }
}

fn pile_at(address: Str) -> Pile {
  name = web.query_pairs(address).first_where(it => it.0 == "pile")?.1 else return :ready
  Pile.from_name(name) else :ready
}

view QueueScreen(
  edit pile: Pile = :ready,
  edit search: Text = "",
  edit sort: Text = "",
  edit page: Int = 1,
  edit page_size: Int = 25,
) at "/cases" in Shell {
  live query = Query { search: @search, sort: @sort, page: @page, page_size: @page_size }

  // A query that the screen awaits can only use its parameters, so this can't be given `query`.
  live found = await Server.queue.list(@pile, Query {
    search: @search,
    sort: @sort,
    page: @page,
    page_size: @page_size,
  })

  // Three piles can differ while a list loads, so draw only by `chosen`:
  // - `chosen` is the one in the address, which changes at once, by a tab or by Back.
  // - `pile` is the one to ask the server for. After Back, it may not change until the reply comes.
  // - `found.pile` is the one whose rows are here. They stay until the next reply.
  live chosen = pile_at(router.shown_url())
  live has_loaded = @found.pile == @chosen

  // This is a copy, so that the confirmation doesn't change as the list does.
  var confirming: List<Candidate>? = none

  <title>"Cases"</title>
  <header>
    <h1>"Cases"</h1>
    if @found.has_spreadsheet {
      <a class="button" href="/decisions.csv" rel="external" download>
        <Icon name={icons.download}/>"Download decisions"
      </a>
    }
  </header>
  <GrantReports/>
  <tabs.Tabs
    id="piles"
    aria-label="Cases"
    items={Pile.all}
    selected={@chosen}
    on.select={(@pile, @page) = (value, 1)}
  >
    view label(each_pile) { "{pile_label(each_pile)} ({size_of(each_pile, @found)})" }
  </tabs.Tabs>
  <tabs.Panel id="piles">
    if not @has_loaded {
      <p class="empty" role="status">"This list hasn't loaded yet."</p>
    } else if size_of(@chosen, @found) == 0 {
      <p class="empty">{empty_text(@chosen)}</p>
    } else {
      <CaseTable
        page={@found.page}
        query={@query}
        on.query={
          (@search, @sort, @page, @page_size) =
            (value.search, value.sort, value.page, value.page_size)
        }
      >
        if not @found.candidates.is_empty() {
          <button class="primary" on.click={@confirming = @found.candidates}>
            "Grant these ({@found.candidates.size})"
          </button>
        }
      </CaseTable>
    }
  </tabs.Panel>
  if @confirming is some(listed) {
    <GrantDialog listed={listed} on.close={@confirming = none}/>
  }
  if @has_loaded and @chosen is :undecided and not @found.holdups.is_empty() {
    <Holdups holdups={@found.holdups} out_of={@found.undecided}/>
  }
}

// `children` goes at the end of the toolbar.
view CaseTable(
  page: data_table.ServerPage<CaseRow>,
  query: Query,
  on.query: Query,
  children: view(),
) {
  live waits = upcoming(page.rows.filter_map(it => it.refusable_from))
  live columns = [
    data_table.column("name", "Student", cell_class: "wrap"),
    data_table.column("stage", "Result"),
    data_table.column("detail", "Why", sortable: false, cell_class: "wrap"),
    data_table.column("changed_at", "Last change"),
  ]
  live table = data_table.table(
    page.rows,
    row => row.id,
    @columns,
    query,
    default_sort: "changed_at",
    server_total: page.total,
    is_loading: page.query != query,
    on.query: on.query(value),
  )

  <DataTable table={@table} label="Cases">
    view buttons() { children() }
    view cell(row, field) {
      match field {
        "name" => <div class="person">
          <a class="row-link" href="/cases/{row.id}">{row.name}</a>
          <small>{row.email}</small>
        </div>
        "stage" => <span class="row">
          <StageBadge stage={row.stage}/>
          if row.has_unread { <span class="badge warning">"New message"</span> }
        </span>
        "detail" => <span class="detail">
          {row.detail}
          if row.refusable_from is some(moment) and @waits.times.has(moment) {
            <span class="refusal-time">". It can be refused from {exact_time(moment)}."</span>
          }
        </span>
        else => <RelativeTime at={row.changed_at} is_past={true}/>
      }
    }
  </DataTable>
}

view StageBadge(stage: Stage) {
  match stage {
    :qualifies | :to_check => <span class="badge success">"Qualifies"</span>
    :does_not_qualify => <span class="badge danger">"Doesn't qualify"</span>
    :undecided => <span class="badge primary">"Undecided"</span>
    :granted => <span class="badge success">"Granted"</span>
    :refused => <span class="badge danger">"Refused"</span>
  }
}

view Holdups(holdups: List<Holdup>, out_of: Int) {
  <section>
    <h2>"What students aren't sure of"</h2>
    <p class="muted">"This only counts a “not sure” that could still change someone's result."</p>
    <ul class="list holdups">
      for holdup in holdups {
        <li>
          <div>{holdup.question}</div>
          <progress aria-hidden="true" max={out_of} value={holdup.students}></progress>
          <span>{holdup.students.with_noun("student", "students")}</span>
        </li>
      }
    </ul>
  </section>
}
