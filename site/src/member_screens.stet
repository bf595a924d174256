// The public's list of members, and each one's speeches.
import locale
import extra/data_table { column }
import extra/data_table/pagination { Pagination }
import ../../src/members { Speech }
import ./layout { PublicLayout }
import ./paragraph { QuotedParagraph }

// A page with more paragraphs than this draws only those in view, so that it opens in time.
const most_drawn_at_once = 1_000

view MembersScreen() at "/members" in PublicLayout {
  live listed = await Server.members.list()
  live columns = [
    column("name", "Name"),
    column("seat", "Seat"),
    column("speech_count", "Speeches", searchable: false),
  ]
  live table = data_table.table(@listed, member => member.id, @columns)

  <title>"Members"</title>
  <hgroup class="masthead">
    <h1>"Members"</h1>
    <p>"Everyone who has spoken in the record, each with a page of their speeches."</p>
  </hgroup>
  <div class="column">
    <data_table.DataTable table={@table} label="Members" empty="No member has a speech yet.">
      view cell(member, field) {
        match field {
          "name" => <a href="/members/{member.id}">{member.name}</a>
          else => "{@table.cell_text(member, field)}"
        }
      }
    </data_table.DataTable>
  </div>
}

view MemberScreen(
  id: Text,
  edit search: Text = "",
  edit page: Int = 1,
) at "/members/{id}" in PublicLayout {
  live shown = await Server.members.get(id, @search, @page)
  live member = @shown.member
  live is_long = @shown.speeches.sum(speech => speech.paragraphs.size) > most_drawn_at_once

  fn turn_to(number: Int) {
    @page = number
    Window.scroll_to("member")
  }

  <title>{@member.name}</title>
  <hgroup id="member" class="masthead">
    if @member.seat is some(seat) { <p class="eyebrow">{seat}</p> }
    <h1>{@member.name}</h1>
    <p>{@member.speech_count.with_noun("speech", "speeches")}</p>
  </hgroup>
  <div class="column stack">
    <input
      type="search"
      aria-label="Search these speeches"
      placeholder="Search these speeches"
      value={edit @search}
      on.input={@page = 1}
    />
    if not @shown.sought.is_empty() {
      <p class="found" role="status">
        "“{@shown.sought}” is in {@shown.found_count.with_noun("speech", "speeches")}."
      </p>
    }
    for speech in @shown.speeches key "{speech.day}/{speech.paragraphs.first()?.number else 0}" {
      <QuotedSpeech speech={speech} sought={@shown.sought} is_on_long_page={@is_long}/>
    }
    if @shown.page_count > 1 {
      <Pagination page={@shown.page} page_count={@shown.page_count} on.change={turn_to(value)}/>
    }
  </div>
}

view QuotedSpeech(speech: Speech, sought: Text, is_on_long_page: Bool) {
  <article class="speech">
    <h2>
      <a href="/record/{speech.day}">{locale.date(speech.day, :full)}</a>
      if speech.heading is some(heading) { <span>{heading}</span> }
    </h2>
    if is_on_long_page {
      for paragraph in speech.paragraphs row_height 96 {
        <QuotedParagraph day={speech.day} paragraph={paragraph} sought={sought}/>
      }
    } else {
      for paragraph in speech.paragraphs {
        <QuotedParagraph day={speech.day} paragraph={paragraph} sought={sought}/>
      }
    }
  </article>
}
