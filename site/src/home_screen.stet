// The public's front page, which lists the days that have a record.
import locale
import ../../src/record { ListedRecord }
import ./badges { SittingStatus }
import ./layout { PublicLayout }

view HomeScreen() at "/" in PublicLayout {
  live records = await Server.record.list()

  <hgroup class="masthead">
    <h1>"The Official Record"</h1>
    <p>"What was said in Parliament, published through the day and numbered for citation."</p>
  </hgroup>
  <div class="records">
    if @records.is_empty() {
      <p class="empty">
        "Nothing has been published yet. A sitting appears here with its first paragraph."
      </p>
    }
    for listed in @records { <RecordCard listed={listed}/> }
  </div>
}

view RecordCard(listed: ListedRecord) {
  <a class="card" href="/record/{listed.day}" aria-label={locale.date(listed.day, :full)}>
    <h2>{locale.date(listed.day, :full)}</h2>
    <SittingStatus is_closed={listed.is_closed}/>
    <p class="muted">
      "{listed.title} · {listed.paragraph_count.with_noun("paragraph", "paragraphs")}"
    </p>
  </a>
}
