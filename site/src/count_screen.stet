// One month's count.
import locale
import ../../src/account
import ../../src/counts
import ../../src/overview { Happening }
import ../../src/saved_count { Month }
import ./hand_in { HandInBar }
import ./layout { Shell }
import ./parts { RecipeWarning, StatusBadge, month_name }
import ./review { ReviewPanel }
import ./sheet_table { SheetTable }
import ./unsaved_notices { UnsavedNotices }
import ./weigh_again { Remaining }

view CountScreen(month: Month) at "/counts/{month}" in Shell {
  live sheet = await Server.counts.sheet(month)
  live history = await Server.overview.history(month)
  live me = await Server.account.me()
  live may_edit = @me.allowed.has(:count) and @sheet.status.is_with_storekeepers()

  <title>{month_name(month)}</title>
  <header>
    <div class="row"><h1>{month_name(month)}</h1><StatusBadge status={@sheet.status}/></div>
  </header>
  <UnsavedNotices spot={:under_title(@sheet)}/>
  if @sheet.status is :returned and @history.last_where(it => it.is_return) is some(last) {
    <div class="alert warning">
      <div>
        <p>"{last.who} returned this count: “{last.note}”"</p>
        <Remaining sheet={@sheet}/>
      </div>
    </div>
  }
  if @sheet.status is :in_review
      and @history.last_where(it => it.is_hand_in) is some(last)
      and not last.note.is_blank() {
    <p class="alert">"{last.who} left a note: “{last.note}”"</p>
  }

  // The key closes a dialog whose count has gone, or its paste could be sent to the month's next.
  if @may_edit { <HandInBar key={@sheet.serial} sheet={@sheet}/> }
  if @me.allowed.has(:review) and not @sheet.status.is_with_storekeepers() {
    <ReviewPanel sheet={@sheet}/>
  } else {
    <SheetTable sheet={@sheet} may_edit={@may_edit}/>
  }
  <History history={@history}/>
}

view History(history: [Happening]) {
  <section>
    <h2>"History"</h2>
    <ol class="history">
      for i, happening in history key i {
        <li>
          <p><strong>{happening.who}</strong>" {happening.what}"</p>
          if happening.is_recipe_changed { <RecipeWarning/> }
          <small class="muted">{locale.date_time(happening.at)}</small>
          if not happening.note.is_blank() { <blockquote>{happening.note}</blockquote> }
        </li>
      }
    </ol>
  </section>
}
