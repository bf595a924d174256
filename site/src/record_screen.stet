// One day's record, which grows as the reader watches.
import icons { Icon }
import locale
import text_search
import time { Date }
import ../../share/house_style
import ../../src/record { Paragraph }
import ./badges { SittingStatus }
import ./layout { PublicLayout }
import ./paragraph { NumberedParagraph }

view RecordScreen(day: Date, edit search: Text = "") at "/record/{day}" in PublicLayout {
  live published = await Server.record.get(day)
  live sought = Text(@search.trim())
  live shown = @published.paragraphs.filter(it => text_search.contains(it.text, @sought))

  <title>"{@published.title}, {locale.date(day, :long)}"</title>
  <hgroup class="masthead">
    <p class="eyebrow">{@published.title}</p>
    <h1>{locale.date(day, :full)}</h1>
    <p><SittingStatus is_closed={@published.is_closed}/></p>
  </hgroup>
  <div class="reading">
    <aside class="stack">
      <input
        type="search"
        aria-label="Search this day"
        placeholder="Search this day"
        value={edit @search}
      />
      <Contents day={day} paragraphs={@published.paragraphs}/>
      <button class="ghost small wide-only" on.click={Window.print()}>
        <Icon name={icons.printer}/>"Print"
      </button>
    </aside>
    <article>
      if not @sought.is_empty() {
        <p class="found" role="status">
          "“{@sought}” is in {@shown.size.with_noun("paragraph", "paragraphs")}."
        </p>
      }
      for i, paragraph in @shown {
        <NumberedParagraph
          day={day}
          title={@published.title}
          paragraph={paragraph}
          sought={@sought}
          shows_time={i == 0 or @shown[i - 1].spoken_at != paragraph.spoken_at}
        />
      }
      <p class="ending">
        if @published.is_closed {
          "The record of this sitting is complete."
        } else {
          "The record continues as the text is settled."
        }
      </p>
    </article>
  </div>
}

view Contents(day: Date, paragraphs: List<Paragraph>) {
  <nav class="contents" aria-label="Contents">
    for paragraph in paragraphs {
      if house_style.title_of(paragraph.text) is some(title) {
        <a href="/record/{day}#p{paragraph.number}">
          <span>{title}</span><small>"¶{paragraph.number}"</small>
        </a>
      }
    }
  </nav>
}
