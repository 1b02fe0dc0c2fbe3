// The first screen: the count that's open, and every one so far.
import fields
import router
import extra/data_table
import ../../share/status { Status }
import ../../share/weights { Kg, kg }
import ../../src/account
import ../../src/counts
import ../../src/overview { Summary }
import ../../src/powders
import ../../src/sample
import ../../src/saved_count { Month }
import ./layout { Shell }
import ./months { MonthOptions, begun_here }
import ./parts { Figure, StatusBadge, month_name }
import ./recent_patterns { RecentPatterns }

view CountsScreen() at "/" in Shell {
  live listed = await Server.overview.list()
  live allowed_months = await Server.counts.startable()
  live stock = await Server.powders.list()
  live me = await Server.account.me()
  live is_storekeeper = @me.allowed.has(:count)
  live startable = begun_here(@allowed_months)

  <title>"Counts"</title>
  <header>
    <hgroup>
      <h1>"Monthly counts"</h1>
      <p>"What's on the shelves, beside what the stock book says."</p>
    </hgroup>
  </header>
  if @listed.first_where(count => count.status is not :closed) is some(open) {
    <OpenCount count={open} is_storekeeper={@is_storekeeper}/>
  } else if @stock.is_empty() {
    if @is_storekeeper {
      <p class="card banner">"There's nothing to count until a manager adds the powders."</p>
    } else {
      <GettingStarted/>
    }
  } else if @startable.months.is_empty() {
    <p class="card banner">"This month's count is closed. The next can start next month."</p>
  } else if @is_storekeeper {
    <StartCount months={@startable.months}/>
  } else {
    <p class="card banner">
      "No count is open. A storekeeper starts the next one. "
      if @listed.is_empty() { <a href="/people">"Invite one"</a> }
    </p>
  }
  if @me.allowed.has(:review) { <RecentPatterns/> }
  if not @listed.is_empty() {
    <section><h2>"Every count"</h2><CountTable listed={@listed}/></section>
  }
}

view GettingStarted() {
  <article class="card banner">
    <div class="stack">
      <h2>"Set up your store"</h2>
      <ol>
        <li><a href="/powders">"Add the powders"</a>" that you keep."</li>
        <li><a href="/recipes">"Write down the recipes"</a>" that you mix from them."</li>
        <li><a href="/people">"Invite a storekeeper"</a>" to make the first count."</li>
      </ol>
    </div>
    <button on.click={await Server.sample.load()}>"Load a sample"</button>
  </article>
}

view OpenCount(count: Summary, is_storekeeper: Bool) {
  <article class="card banner">
    <div class="stack">
      <div class="row"><h2>{month_name(count.month)}</h2><StatusBadge status={count.status}/></div>
      if count.short is some(short) {
        <p>"The store is {kg(short)} short. It's a manager's turn."</p>
      } else {
        <p>"{count.weighed} of {count.powders} powders have both weights."</p>
        <progress aria-label="Powders weighed" value={count.weighed} max={count.powders}></progress>
      }
    </div>
    <a class="button primary" href="/counts/{count.month}">
      {invitation(count.status, is_storekeeper)}
    </a>
  </article>
}

table invitation(status: Status, is_storekeeper: Bool) -> Str {
  :counting  | true  => "Go on counting"
  :returned  | true  => "See what to check"
  :in_review | false => "Review the count"
  _          | _     => "See the count"
}

view StartCount(months: [Month]) {
  <form
    class="card banner"
    on.submit={
      month = await Server.counts.start(form)
      router.push("/counts/{month}")
    }
  >
    <hgroup><h2>"Ready to weigh?"</h2><p>"Choose the month that this count is for."</p></hgroup>
    <select name="month" aria-label="Month"><MonthOptions months={months}/></select>
    <button class="primary">"Start the count"</button>
  </form>
}

data Row { month: Month, status: Status, short: Kg? }
Row is fields.Fields { writes_null = true }

view CountTable(listed: [Summary]) {
  live rows = listed.map(it => Row { month: it.month, status: it.status, short: it.short })
  live columns = [
    data_table.column("month", "Month"),
    data_table.column("status", "Status", cell_class: "card-top"),
    data_table.column("short", "Short (kg)"),
  ]
  live table = data_table.table(@rows, row => "{row.month}", @columns, is_paged: false)

  <data_table.Table table={@table} label="Counts">
    view cell(row, field) {
      match field {
        "month" => <a class="row-link" href="/counts/{row.month}">{month_name(row.month)}</a>
        "status" => <StatusBadge status={row.status}/>
        else => <Figure weight={row.short}/>
      }
    }
  </data_table.Table>
}
